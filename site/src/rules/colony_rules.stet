// What one tick may do to the whole colony, said by comparing it `before` and `after`. Only proofs
// use this, and the game never runs it.
import ./colony { Colony }
import ./conduct
import ./mother
import ./nursery { Departure, Tadpole }
import ./plant { Plant }

// All that Colony.live claims, for World.advance to claim in turn.
pub spec fn is_a_tick_on(before: Colony, after: Colony, plants: [Plant], tick: Int) -> Bool {
  mothers_behave(before, after, plants, tick)
    and tadpoles_fare(before, after, plants, tick)
    and froglets_are_recorded(before, after, plants, tick)
    and lines_go_on(before, after)
    and frogs_come_in_turn(before, after, tick)
    and nobody_lingers(after)
}

// Each mother lives exactly one tick, by the taste that the family records for her.
pub spec fn mothers_behave(before: Colony, after: Colony, plants: [Plant], tick: Int) -> Bool {
  every was in before.mothers {
    every now in after.mothers {
      if now.id == was.id {
        conduct.behaves(was, now, before.family.frogs[was.id].taste, plants, tick)
      }
    }
  }
}

// Each tadpole that isn't due to leave stays in its pool and grows. Its hunger rises, unless its
// own mother is there to feed it. A new one is there only if its mother brought it, and likes the
// pool, and it has just had its first egg.
pub spec fn tadpoles_fare(before: Colony, after: Colony, plants: [Plant], tick: Int) -> Bool {
  every pool in 0..plants.size {
    (was, now) = (before.nursery.tadpoles.get(pool), after.nursery.tadpoles.get(pool))
    if was is some(tadpole) and before.nursery.next_departure(pool, plants) is none {
      egg = if is_visited_by(tadpole.mother, pool, before, plants) { nursery.egg_worth } else { 0 }
      now is some(older)
        and older.mother == tadpole.mother
        and older.growth == tadpole.growth + nursery.next_growth(tadpole, plants[pool].depth_mm())
        and older.hunger == max(tadpole.hunger + 1 - egg, 0)
    } else {
      if now is some(hatchling) { is_newly_housed(hatchling, pool, before, plants, tick) }
    }
  }
}

pub spec fn is_visited_by(id: Size, pool: Size, colony: Colony, plants: [Plant]) -> Bool {
  any frog in colony.mothers {
    frog.id == id and conduct.pool_in_sight(frog, plants) == pool
  }
}

pub spec fn is_newly_housed(
  tadpole: Tadpole,
  pool: Size,
  before: Colony,
  plants: [Plant],
  tick: Int,
) -> Bool {
  tadpole == Tadpole { mother: tadpole.mother, hunger: 0, fed_at: tick }
    and is_visited_by(tadpole.mother, pool, before, plants)
    and before.family.frogs[tadpole.mother].taste.likes(plants[pool])
}

// Each tadpole that becomes a froglet is added to the family once, as its own mother's daughter.
// No other daughter is added, and no frog's record changes.
pub spec fn froglets_are_recorded(
  before: Colony,
  after: Colony,
  plants: [Plant],
  tick: Int,
) -> Bool {
  departures = before.nursery.next_departures(plants.size, plants)
  after.family.frogs.starts_with(before.family.frogs)
    and after.family.births() == before.family.births() + births_among(departures)
    and every id in before.family.frogs.size..after.family.frogs.size {
      after.family.frogs[id].since == tick
    }
}

pub spec fn births_among(departures: [Departure]) -> [Size] {
  departures.filter(departure => departure.fate is :froglet).map(departure => departure.mother)
}

// A mother leaves only once she has a daughter, so no line dies out. Nobody just vanishes.
pub spec fn lines_go_on(before: Colony, after: Colony) -> Bool {
  every was in before.mothers {
    was.errand is :leaving or any now in after.mothers {
      now.id == was.id and (now.errand is not :leaving or after.family.daughter_count(was.id) > 0)
    }
  }
}

// The only newcomer is the frog whose turn it is. She comes as soon as she's ready and a home is
// free, with a whole clutch, and knowing nothing.
pub spec fn frogs_come_in_turn(before: Colony, after: Colony, tick: Int) -> Bool {
  next = before.family.returned
  is_called = after.family.returned != next
  (every now in after.mothers {
    (any was in before.mothers { was.id == now.id })
      or (now.id == next
        and now.spot == mother.forest_floor
        and now.clutch == mother.clutch_size
        and every pool: Size { not now.memory.believes_occupied(pool) })
  })
    and if is_called {
      after.family.returned == next + 1
        and after.family.is_ready(next, tick)
        and any now in after.mothers { now.id == next }
    } else {
      not after.family.is_ready(next, tick) or after.mothers.size == colony.most_mothers
    }
}

// A mother who has finished a brood has laid another or retired, and one who has retired gives up
// her home when she reaches the ground.
pub spec fn nobody_lingers(colony: Colony) -> Bool {
  every frog in colony.mothers {
    not frog.is_between_broods()
      and not (frog.errand is :leaving and frog.spot == mother.forest_floor)
  }
}
