// The tadpoles, as they really are. What their mothers believe about them is in memory.stet.
import json { Json }
import ./plant { Plant }

// Hunger rises by one each tick, and a tadpole starves when it can rise no further.
pub const most_hunger = 1000
pub type Hunger = Int where 0 <= it <= most_hunger
pub const hatchling_hunger = 300
pub const egg_worth = 650

pub const full_grown = 2200
pub const ticks_to_dry_out = 400

// A tadpole grows at half its pace in less water than this.
pub const cramped_mm = 6

pub data Tadpole {
  mother: Size,
  hunger: Hunger = hatchling_hunger,
  growth: Int = 0,
  stranded_ticks: Int = 0,
  fed_at: Int? = none,
}

// How much a tadpole grows in a tick.
pub table Appetite | label: Str | growth: Int {
  content          | "content"  | 2
  hungry           | "hungry"   | 1
  starving         | "starving" | 0
}

pub table appetite(hunger: Hunger) -> Appetite {
  0..=499   => :content
  500..=799 => :hungry
  else      => :starving
}

pub type Fate = froglet | starved | dried_out
pub Fate is Json

// How much a tadpole grows on its next tick.
pub spec fn next_growth(tadpole: Tadpole, depth_mm: Int) -> Int {
  if depth_mm == 0 or tadpole.hunger + 1 >= 800 { return 0 }
  if depth_mm < cramped_mm or tadpole.hunger + 1 >= 500 { 1 } else { 2 }
}

// What ends a tadpole's time in its pool on its next tick, if anything does.
spec fn next_fate(tadpole: Tadpole, depth_mm: Int) -> Fate? {
  if tadpole.hunger == most_hunger { return :starved }
  if depth_mm == 0 and tadpole.stranded_ticks + 1 >= ticks_to_dry_out { return :dried_out }
  is_grown = tadpole.growth + next_growth(tadpole, depth_mm) >= full_grown
  if depth_mm != 0 and is_grown { :froglet } else { none }
}

spec fn is_a_tick_older(before: Tadpole, after: Tadpole, depth_mm: Int) -> Bool {
  after.mother == before.mother
    and after.fed_at == before.fed_at
    and after.hunger == before.hunger + 1
    and after.growth == before.growth + next_growth(before, depth_mm)
    and after.stranded_ticks == if depth_mm == 0 { before.stranded_ticks + 1 } else { 0 }
}

// Ages a tadpole by a tick, and returns its fate if its time in the pool is over.
fn Tadpole.age(edit self, depth_mm: Int) -> Fate? {
  claim result == next_fate(old self, depth_mm) and @mother == old @mother
  claim if result is none { is_a_tick_older(old self, self, depth_mm) }

  // A tadpole that has water and has been fed in time never dies.
  claim if depth_mm > 0 and old @hunger < most_hunger { result is none or result == :froglet }

  if @hunger == most_hunger { return :starved }
  @hunger += 1
  if depth_mm == 0 {
    @stranded_ticks += 1
    return if @stranded_ticks >= ticks_to_dry_out { :dried_out } else { none }
  }

  @stranded_ticks = 0
  @growth += min(appetite(@hunger).growth, if depth_mm < cramped_mm { 1 } else { 2 })
  if @growth >= full_grown { :froglet } else { none }
}

// The tadpole in each pool that has one.
pub type Nursery { pub readonly tadpoles: Map<Size, Tadpole> = Map() }
pub Nursery is Json

pub fn Nursery.new() -> Nursery { Nursery {} }

// This is the only way into a pool, and every caller has to prove that the pool is vacant.
pub fn Nursery.house(edit self, pool: Size, mother: Size) {
  proved require not @tadpoles.has(pool)

  @tadpoles[pool] = Tadpole { mother }
}

// Lays an egg for the tadpole in a pool, if it's this mother's own, and returns how hungry she
// found it.
pub fn Nursery.feed(edit self, pool: Size, mother: Size, tick: Int) -> Hunger? {
  claim (result is not none) == (old @tadpoles.get(pool)?.mother == mother)
  claim if result is some(found) { found == old @tadpoles[pool].hunger }

  edit tadpole = @tadpoles.get(pool) else return none
  if tadpole.mother != mother { return none }
  found = tadpole.hunger
  tadpole.hunger = max(found - egg_worth, 0)
  tadpole.fed_at = tick
  found
}

pub data Departure { pool: Size, mother: Size, fate: Fate }

// Who leaves a pool on the next tick, if anyone does.
pub spec fn Nursery.next_departure(self, pool: Size, plants: [Plant]) -> Departure? {
  tadpole = try @tadpoles.get(pool)
  depth_mm = (try plants.get(pool)).depth_mm()
  Departure { pool, mother: tadpole.mother, fate: try next_fate(tadpole, depth_mm) }
}

// The same, for the first `count` pools.
pub spec fn Nursery.next_departures(self, count: Int, plants: [Plant]) -> [Departure] {
  range_list(0, count).filter_map(pool => @next_departure(try Size.of(pool), plants))
}

// Whether a pool's tadpole has gone if it was due to, and is otherwise a tick older.
pub spec fn has_aged(before: Nursery, after: Nursery, pool: Size, plants: [Plant]) -> Bool {
  stays = before.tadpoles.has(pool) and before.next_departure(pool, plants) is none
  if not stays { return not after.tadpoles.has(pool) }
  after.tadpoles.has(pool)
    and is_a_tick_older(before.tadpoles[pool], after.tadpoles[pool], plants[pool].depth_mm())
}

// Ages every tadpole by a tick, and returns those that have left their pools or died.
pub fn Nursery.age(edit self, plants: [Plant]) -> List<Departure> {
  claim every pool, tadpole in @tadpoles { old @tadpoles.get(pool)?.mother == tadpole.mother }
  claim every pool in 0..plants.size { has_aged(old self, self, pool, plants) }
  claim result == (old self).next_departures(plants.size, plants)

  var departures = List<Departure>()
  for pool, plant in plants {
    invariant departures == (old self).next_departures(pool, plants)
    invariant every done in 0..pool { has_aged(old self, self, done, plants) }
    invariant every later: Size {
      later < pool or @tadpoles.get(later) == old @tadpoles.get(later)
    }

    edit tadpole = @tadpoles.get(pool) else continue
    fate = tadpole.age(plant.depth_mm()) else continue
    departures.push(Departure { pool, mother: tadpole.mother, fate })
    _ = @tadpoles.swap_remove(pool)
  }

  departures
}
