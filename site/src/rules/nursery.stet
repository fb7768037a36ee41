// The tadpoles, as they really are. What their mothers believe about them is in memory.stet.
import json { Json }
import ./plant { Plant }

// Hunger rises by one each tick, and a tadpole starves when it can rise no further.
pub const most_hunger = 1000
pub type Hunger = Int where 0 <= it <= most_hunger
pub const hatchling_hunger = 300
pub const egg_worth = 650

pub const full_grown = 2200
pub const ticks_to_dry_out = 400

// A tadpole grows at half its pace in less water than this.
pub const cramped_mm = 6

pub data Tadpole {
  mother: Size,
  hunger: Hunger = hatchling_hunger,
  growth: Int = 0,
  stranded_ticks: Int = 0,
  fed_at: Int? = none,
}

// How much a tadpole grows in a tick.
pub table Appetite | label: Str | growth: Int {
  content          | "content"  | 2
  hungry           | "hungry"   | 1
  starving         | "starving" | 0
}

pub table appetite(hunger: Hunger) -> Appetite {
  0..=499   => :content
  500..=799 => :hungry
  else      => :starving
}

pub type Fate = froglet | starved | dried_out
pub Fate is Json

// Ages a tadpole by a tick, and returns its fate if its time in the pool is over.
fn Tadpole.age(edit self, depth_mm: Int) -> Fate? {
  if @hunger == most_hunger { return :starved }
  @hunger += 1
  if depth_mm == 0 {
    @stranded_ticks += 1
    return if @stranded_ticks >= ticks_to_dry_out { :dried_out } else { none }
  }

  @stranded_ticks = 0
  @growth += min(appetite(@hunger).growth, if depth_mm < cramped_mm { 1 } else { 2 })
  if @growth >= full_grown { :froglet } else { none }
}

// The tadpole in each pool that has one.
pub type Nursery { pub readonly tadpoles: Map<Size, Tadpole> = Map() }
pub Nursery is Json

pub fn Nursery.new() -> Nursery { Nursery {} }

// This is the only way into a pool, and every caller has to prove that the pool is vacant.
pub fn Nursery.house(edit self, pool: Size, mother: Size) {
  proved require not @tadpoles.has(pool)

  @tadpoles[pool] = Tadpole { mother }
}

// Lays an egg for the tadpole in a pool, if it's this mother's own, and returns how hungry she
// found it.
pub fn Nursery.feed(edit self, pool: Size, mother: Size, tick: Int) -> Hunger? {
  claim (result is not none) == (old @tadpoles.get(pool)?.mother == mother)
  claim if result is some(found) { found == old @tadpoles[pool].hunger }

  edit tadpole = @tadpoles.get(pool) else return none
  if tadpole.mother != mother { return none }
  found = tadpole.hunger
  tadpole.hunger = max(found - egg_worth, 0)
  tadpole.fed_at = tick
  found
}

pub data Departure { pool: Size, mother: Size, fate: Fate }

// Ages every tadpole by a tick, and returns those that have left their pools or died.
pub fn Nursery.age(edit self, plants: [Plant]) -> List<Departure> {
  claim every pool, tadpole in @tadpoles { old @tadpoles.get(pool)?.mother == tadpole.mother }

  var departures = List<Departure>()
  for pool, plant in plants {
    edit tadpole = @tadpoles.get(pool) else continue
    fate = tadpole.age(plant.depth_mm()) else continue
    departures.push(Departure { pool, mother: tadpole.mother, fate })
    _ = @tadpoles.swap_remove(pool)
  }

  departures
}
