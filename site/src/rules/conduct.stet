// What a mother may do in one tick, said by comparing her `before` it and `after` it. Only claims
// use this, and none of it is built.
import ./memory { Note, Sighting }
import ./mother { Mother }
import ./nursery { Nursery }
import ./plant { Plant }
import ./tree

// She sits out each pause. Then she hops toward her destination at her pace, keeping to the wood,
// and she starts on nothing else until she's there.
pub spec fn keeps_pace(before: Mother, after: Mother, plants: [Plant]) -> Bool {
  if before.pause > 0 {
    return after.spot == before.spot and after.pause == before.pause - 1
  }

  goal = before.destination(plants)
  if before.spot == goal { return after.spot == goal }
  after.spot == before.spot.toward(goal, mother.pace)
    and tree.is_hop(before.spot, after.spot, mother.pace)
    and tree.distance(after.spot, goal) < tree.distance(before.spot, goal)
    and after.errand == before.errand
    and after.pause == before.pause
}

// The pool that she looks into on this tick. It's the one that she set out for, once she's there.
pub spec fn pool_in_sight(frog: Mother, plants: [Plant]) -> Size? {
  if frog.pause > 0 { return none }
  pool = match frog.errand {
    :carrying(chosen) => chosen
    :feeding => frog.memory.round[0].pool
    else => return none
  }

  if frog.spot == plants[pool].perch.spot() { pool } else { none }
}

// All that's new in her memory is about the pool that she's looking into.
pub spec fn learns_only_by_looking(before: Mother, after: Mother, plants: [Plant]) -> Bool {
  seen = pool_in_sight(before, plants)
  (every note in after.memory.notes() { seen == note.pool or before.memory.notes().has(note) })
    and every sighting in after.memory.sightings {
      seen == sighting.pool or before.memory.sightings.has(sighting)
    }
}

// She keeps each note on her own tadpoles until she next looks into that pool, and each sighting of
// another's for as long as those last.
pub spec fn forgets_nothing(before: Mother, after: Mother, plants: [Plant], tick: Int) -> Bool {
  seen = pool_in_sight(before, plants)
  (every note in before.memory.notes() { seen == note.pool or after.memory.notes().has(note) })
    and every sighting in before.memory.sightings {
      tick - sighting.seen_at >= memory.sighting_lasts or after.memory.sightings.has(sighting)
    }
}

// What she remembers of the pool that she has just looked into is what's in it.
pub spec fn notes_what_she_saw(
  before: Mother,
  after: Mother,
  pool: Size,
  found: Nursery,
  left: Nursery,
  tick: Int,
) -> Bool {
  if left.tadpoles.get(pool)?.mother == before.id {
    hunger = found.tadpoles.get(pool)?.hunger else left.tadpoles[pool].hunger
    return after.memory.visited.last() == Note { pool, hunger, seen_at: tick }
      and after.memory.sightings == before.memory.sightings
  }

  not after.memory.has_note_on(pool)
    and after.memory.sightings
      == before.memory.sightings
        + if left.tadpoles.has(pool) { [Sighting { pool, seen_at: tick }] } else { [] }
}

// Every tadpole of hers is on her rounds.
pub spec fn remembers_her_own(frog: Mother, nursery: Nursery) -> Bool {
  every pool, tadpole in nursery.tadpoles {
    tadpole.mother != frog.id or frog.memory.has_note_on(pool)
  }
}
