// All the frogs together: who is on the branch, who is growing up, and whose turn is next.
import json { Json }
import ./colony_rules
import ./conduct
import ./family { Family, Line }
import ./journal { Journal }
import ./mother { Mother }
import ./nursery { Departure, Nursery }
import ./plant { Plant }
import ./record { Tally }
import ./tree { Spot }

// Each mother has a home in the leaf litter where one of the limbs leaves the trunk.
const home_limbs: List<tree.Limb> = [2, 1, 3, 4]
pub const home_x = 150
pub const most_mothers = 4

pub type Colony {
  pub readonly family: Family = Family(),
  pub readonly mothers: List<Mother> = [],
  pub readonly nursery: Nursery = Nursery(),
  pub readonly journal: Journal = Journal(),
}
  // Each mother is a frog who has been called to the branch, and none is there twice.
  // allow(slow-guard): there are only four mothers.
  claim every seat, frog in @mothers {
    frog.id < @family.returned and every earlier in 0..seat { @mothers[earlier].id != frog.id }
  }
  // Each has one of the four homes to herself.
  // allow(slow-guard): there are only four mothers.
  claim every seat, frog in @mothers {
    frog.home.x == home_x
      and frog.home.climbed > 0
      and every earlier in 0..seat { @mothers[earlier].home != frog.home }
  }
  // No tadpole is orphaned or forgotten: its mother is on the branch, and it's on her rounds.
  // allow(slow-guard): there are only sixteen pools.
  claim every pool, tadpole in @nursery.tadpoles {
    any frog in @mothers { frog.id == tadpole.mother and frog.memory.has_note_on(pool) }
  }
  // The journal only tells of frogs that there are.
  claim every entry in @journal.entries {
    if entry.event is :arrived(id) | :emerged(id, _) { id < @family.frogs.size }
  }

pub Colony is Json

pub fn Colony.new() -> Colony {
  claim result.keeps_within(0)

  var colony = Colony {}
  colony.admit_founders(0)
  colony.admit_next(0)
  colony
}

// Whether every pool that anyone lives in, means to visit or has climbed out of is among the first
// `pool_count`.
pub fn Colony.keeps_within(self, pool_count: Int) -> Bool {
  @nursery.tadpoles.all((pool, _) => pool < pool_count)
    and @mothers.all(mother => mother.keeps_within(pool_count))
    and @journal.entries.all(entry => not (entry.event is :emerged(_, pool) and pool >= pool_count))
}

// Moves the frogs on by a tick, and returns the tadpoles that have left their pools or died.
pub fn Colony.live(edit self, plants: [Plant], tick: Int) -> List<Departure> {
  proved require @keeps_within(plants.size)
  claim result == old @nursery.next_departures(plants.size, plants)
  claim @keeps_within(plants.size)
  claim @family.froglet_count() >= old @family.froglet_count()
  claim colony_rules.mothers_behave(old self, self, plants, tick)
  claim colony_rules.tadpoles_fare(old self, self, plants, tick)
  claim colony_rules.froglets_are_recorded(old self, self, plants, tick)
  claim colony_rules.lines_go_on(old self, self)
  claim colony_rules.frogs_come_in_turn(old self, self, tick)
  claim colony_rules.nobody_lingers(self)

  departures = @raise_tadpoles(plants, tick)
  @move_mothers(plants, tick)
  @start_new_broods(tick)

  // Without this step, proving that it still holds at the end takes a long search.
  prove @keeps_within(plants.size)
  @mothers.retain(mother => not mother.has_left())
  @admit_next(tick)
  departures
}

pub fn Colony.note_season_began(edit self, tick: Int) { @journal.add(tick, :season_began) }

pub fn Colony.note_season_ended(edit self, tally: Tally?, tick: Int) {
  @journal.add(tick, :season_ended(tally))
}

fn Colony.raise_tadpoles(edit self, plants: [Plant], tick: Int) -> List<Departure> {
  proved require @keeps_within(plants.size)
  claim result == old @nursery.next_departures(plants.size, plants)
  claim @keeps_within(plants.size)
  claim @mothers == old @mothers and @family.returned == old @family.returned
  claim colony_rules.froglets_are_recorded(old self, self, plants, tick)
  claim every pool in 0..plants.size { nursery.has_aged(old @nursery, @nursery, pool, plants) }

  departures = @nursery.age(plants)
  for done, departure in departures {
    invariant @family.births()
      == old @family.births() + colony_rules.births_among(departures[..done])

    @see_off(departure, tick)
  }

  departures
}

fn Colony.move_mothers(edit self, plants: [Plant], tick: Int) {
  proved require @keeps_within(plants.size)
  claim @keeps_within(plants.size) and @family == old @family
  claim @mothers.size == old @mothers.size
  claim every seat, was in old @mothers {
    conduct.behaves(was, @mothers[seat], @family.frogs[was.id].taste, plants, tick)
      and conduct.gets_on(was, @mothers[seat], plants)
  }

  claim every pool in 0..plants.size {
    is_tended(old self, self, pool, @mothers.size, plants, tick)
  }

  for seat in 0..@mothers.size {
    invariant every pool in 0..plants.size { is_tended(old self, self, pool, seat, plants, tick) }
    invariant @family == old @family and @mothers.size == old @mothers.size
    invariant every other, was in old @mothers {
      if other < seat {
        conduct.behaves(was, @mothers[other], @family.frogs[was.id].taste, plants, tick)
          and conduct.gets_on(was, @mothers[other], plants)
      } else {
        @mothers[other] == was
      }
    }

    @move_mother(seat, plants, tick)
  }
}

// What's in a pool once the first `moved` mothers have had their turns.
spec fn is_tended(
  before: Colony,
  after: Colony,
  pool: Size,
  moved: Int,
  plants: [Plant],
  tick: Int,
) -> Bool {
  now = after.nursery.tadpoles.get(pool)
  was = before.nursery.tadpoles.get(pool) else {
    return if now is some(hatchling) {
      colony_rules.is_newly_housed(hatchling, pool, before, plants, tick)
        and any seat in 0..moved { before.mothers[seat].id == hatchling.mother }
    }
  }

  is_fed = any seat in 0..moved {
    frog = before.mothers[seat]
    frog.id == was.mother and conduct.pool_in_sight(frog, plants) == pool
  }

  now is some(tadpole)
    and tadpole.mother == was.mother
    and tadpole.growth == was.growth
    and tadpole.hunger == if is_fed { max(was.hunger - nursery.egg_worth, 0) } else { was.hunger }
}

fn Colony.move_mother(edit self, seat: Size, plants: [Plant], tick: Int) {
  taste = @family.frogs[@mothers[seat].id].taste
  @mothers[seat].act(taste, plants, edit @nursery, edit @journal, tick)
}

fn Colony.see_off(edit self, departure: Departure, tick: Int) {
  if departure.fate is :froglet {
    froglet = @family.add_daughter(departure.mother, tick)
    @journal.add(tick, :emerged(froglet, departure.pool))
    @admit_founders(tick)
  } else {
    @journal.add(tick, :died(departure.mother, departure.pool, departure.fate))
  }
}

fn Colony.admit_founders(edit self, tick: Int) {
  for line in Line.all {
    if line.comes_after == @family.froglet_count() { @family.found(line, tick) }
  }
}

// A mother who has finished a brood lays another, unless a frog is waiting for her place. She stays
// until she has a daughter, so no line dies out.
fn Colony.start_new_broods(edit self, tick: Int) {
  claim @family == old @family and identical(@nursery, old @nursery)
  claim @mothers.size == old @mothers.size
  claim every seat, was in old @mothers { goes_on(was, @mothers[seat], @family) }

  // If a frog is waiting and every place is taken, someone who can make way for her does.
  claim if (old self).is_place_wanted(tick) {
    every was in old @mothers {
      if was.is_between_broods() and @family.daughter_count(was.id) > 0 {
        any now in @mothers { now.errand is :leaving }
      }
    }
  } else {
    every seat, was in old @mothers { @mothers[seat].errand == was.errand }
  }

  claim every entry in @journal.entries {
    old @journal.entries.has(entry) or entry.event is :retired(_)
  }

  for seat in 0..@mothers.size {
    invariant every other, was in old @mothers {
      if other < seat { goes_on(was, @mothers[other], @family) } else { @mothers[other] == was }
    }

    if not @mothers[seat].is_between_broods() { continue }
    id = @mothers[seat].id
    if @is_place_wanted(tick) and @family.daughter_count(id) > 0 {
      @mothers[seat].retire()
      @journal.add(tick, :retired(id))
    } else {
      @mothers[seat].lay_clutch()
    }
  }
}

spec fn goes_on(before: Mother, after: Mother, family: Family) -> Bool {
  if not before.is_between_broods() { return after == before }
  mother.has_laid(before, after)
    or (mother.has_retired(before, after) and family.daughter_count(before.id) > 0)
}

fn Colony.is_place_wanted(self, tick: Int) -> Bool {
  claim result
    == (@mothers.size == most_mothers
      and @family.is_ready(@family.returned, tick)
      and every frog in @mothers { frog.errand is not :leaving })

  proof homes_limit_mothers(self)
  @mothers.count(mother => mother.errand is not :leaving) == most_mothers
    and @family.is_anyone_ready(tick)
}

// There are never more than four mothers, and with fewer, one of the homes is free.
pub proof fn homes_limit_mothers(colony: Colony) {
  claim colony.mothers.size <= most_mothers
  claim colony.mothers.size == most_mothers or any limb in home_limbs {
    every frog in colony.mothers { frog.home != home_on(limb) }
  }

  // No two mothers live on the same limb.
  pigeonhole_in_range(colony.mothers, frog => frog.home.climbed / tree.storey, 1, tree.top_limb + 1)
}

fn Colony.admit_next(edit self, tick: Int) {
  proof homes_limit_mothers(self)
  limb =
    home_limbs.first_where(limb => @mothers.all(mother => mother.home != home_on(limb))) else return
  id = @family.call_next(tick) else return
  @mothers.push(Mother(id, home_on(limb)))
  @journal.add(tick, :arrived(id))
}

fn home_on(limb: tree.Limb) -> Spot { Spot { x: home_x, climbed: limb * tree.storey } }

// Whether a mother has a tadpole to house, and really has nowhere to put it.
pub fn Colony.lacks_pool(self, frog: Mother, plants: [Plant]) -> Bool {
  claim result
    == (frog.clutch > 0 and every pool, plant in plants {
      @nursery.tadpoles.has(pool) or not @family.frogs[frog.id].taste.likes(plant)
    })

  for pool, plant in plants {
    if @family.frogs[frog.id].taste.likes(plant) and not @nursery.tadpoles.has(pool) {
      return false
    }
  }

  frog.clutch > 0
}

// How many ticks before a tadpole starves the player is warned.
const ticks_of_warning = 300

// Whether a mother's round is longer than an egg lasts, or one of her tadpoles will soon starve if
// the pools stay as they are. A short round is no proof against that, since she may make a trip
// with a tadpole first, and a pool can be first in one round and last in the next.
pub fn Colony.risks_starving(self, frog: Mother, plants: [Plant], tick: Int) -> Bool {
  proved require @keeps_within(plants.size)

  if frog.round_ticks(plants) > nursery.egg_worth { return true }
  var future = copy self
  for later in tick..tick + ticks_of_warning { _ = future.live(plants, later) }

  future.journal.entries.any(entry => {
    entry.tick >= tick and entry.event is :died(id, _, :starved) and id == frog.id
  })
}

pub fn Colony.mother(self, id: Size) -> read Mother? {
  @mothers.first_where(mother => mother.id == id)
}
