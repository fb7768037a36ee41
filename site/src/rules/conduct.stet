// What a mother may do in one tick, said by comparing her `before` it and `after` it. Only proofs
// use this, and the game never runs it.
import ./family { Taste }
import ./journal { Journal }
import ./memory { Memory, Note, Sighting }
import ./mother { Mother }
import ./nursery { Nursery, Tadpole }
import ./plant { Plant }
import ./tree

// The rules below that can be judged from the mother alone.
pub spec fn behaves(
  before: Mother,
  after: Mother,
  taste: Taste,
  plants: [Plant],
  tick: Int,
) -> Bool {
  after.id == before.id
    and after.home == before.home
    and keeps_pace(before, after, plants)
    and chooses_by(taste, before, after, plants)
    and keeps_her_rounds(before, after, plants)
    and learns_only_by_looking(before, after, plants)
    and forgets_nothing(before, after, plants, tick)
    and gives_up_old_sightings(before, after, tick)
}

// She sits out each pause, and then hops toward her destination at her pace, keeping to the wood.
pub spec fn keeps_pace(before: Mother, after: Mother, plants: [Plant]) -> Bool {
  if before.pause > 0 {
    return after.spot == before.spot and after.pause == before.pause - 1
  }

  goal = before.destination(plants)
  if before.spot == goal { return after.spot == goal }
  after.spot == before.spot.toward(goal, mother.pace)
    and tree.is_hop(before.spot, after.spot, mother.pace)
    and tree.distance(after.spot, goal) < tree.distance(before.spot, goal)
    and after.pause == before.pause
}

// She keeps to an errand until she arrives, and then stops for a set time before the next.
pub spec fn gets_on(before: Mother, after: Mother, plants: [Plant]) -> Bool {
  if before.pause > 0 or before.spot != before.destination(plants) {
    return after.errand == before.errand
  }

  match before.errand {
    :carrying(_) | :feeding =>
      after.pause == mother.ticks_at_pool and after.errand is :feeding | :going_home
    :going_home => after.pause == mother.ticks_at_home and after.errand is :resting
    :resting => after.pause == before.pause and after.errand is :resting | :carrying(_) | :feeding
    :leaving => after.errand is :leaving
  }
}

// The pool that she looks into on this tick. It's the one that she set out for, once she's there.
pub spec fn pool_in_sight(frog: Mother, plants: [Plant]) -> Size? {
  if frog.pause > 0 { return none }
  pool = match frog.errand {
    :carrying(chosen) => chosen
    :feeding => frog.memory.round[0].pool
    else => return none
  }

  if frog.spot == plants[pool].perch.spot() { pool } else { none }
}

// All that's new in her memory is about the pool that she's looking into.
pub spec fn learns_only_by_looking(before: Mother, after: Mother, plants: [Plant]) -> Bool {
  seen = pool_in_sight(before, plants)
  (every note in after.memory.notes() { seen == note.pool or before.memory.notes().has(note) })
    and every sighting in after.memory.sightings {
      seen == sighting.pool or before.memory.sightings.has(sighting)
    }
}

// She keeps each note on her own tadpoles until she next looks into that pool, and each sighting of
// another's for as long as those last.
pub spec fn forgets_nothing(before: Mother, after: Mother, plants: [Plant], tick: Int) -> Bool {
  seen = pool_in_sight(before, plants)
  (every note in before.memory.notes() { seen == note.pool or after.memory.notes().has(note) })
    and every sighting in before.memory.sightings {
      tick - sighting.seen_at >= memory.sighting_lasts or after.memory.sightings.has(sighting)
    }
}

// When she chooses a pool, she isn't put off by a sighting that has run out.
pub spec fn gives_up_old_sightings(before: Mother, after: Mother, tick: Int) -> Bool {
  if is_ready_to_set_out(before) {
    every sighting in after.memory.sightings { tick - sighting.seen_at < memory.sighting_lasts }
  }
}

// What she remembers of the pool that she has just looked into is what's in it, and the hunger is
// from before her egg.
pub spec fn notes_what_she_saw(
  before: Mother,
  after: Mother,
  pool: Size,
  found: Tadpole?,
  left: Tadpole?,
  tick: Int,
) -> Bool {
  if left is some(own) and own.mother == before.id {
    hunger = found?.hunger else nursery.hatchling_hunger
    return after.memory.visited.last() == Note { pool, hunger, seen_at: tick }
      and after.memory.sightings == before.memory.sightings
  }

  not after.memory.has_note_on(pool)
    and after.memory.sightings
      == before.memory.sightings
        + if left is not none { [Sighting { pool, seen_at: tick }] } else { [] }
}

// Every tadpole of hers is on her rounds.
pub spec fn remembers_her_own(frog: Mother, nursery: Nursery) -> Bool {
  every pool, tadpole in nursery.tadpoles {
    tadpole.mother != frog.id or frog.memory.has_note_on(pool)
  }
}

// She sets out with a tadpole whenever she's ready and knows of a pool that will do, and at no
// other time. The pool is the one that's closest to `taste`.
pub spec fn chooses_by(taste: Taste, before: Mother, after: Mother, plants: [Plant]) -> Bool {
  if after.errand is :carrying(pool) {
    return before.errand == after.errand
      or (is_ready_to_carry(before) and is_best(pool, taste, after.memory, plants))
  }

  not is_ready_to_carry(before)
    or every pool in 0..plants.size { not will_do(pool, taste, after.memory, plants) }
}

spec fn is_ready_to_carry(frog: Mother) -> Bool { is_ready_to_set_out(frog) and frog.clutch > 0 }

spec fn is_ready_to_set_out(frog: Mother) -> Bool { frog.errand is :resting and frog.pause <= 0 }

pub spec fn will_do(pool: Size, taste: Taste, known: Memory, plants: [Plant]) -> Bool {
  pool < plants.size and taste.likes(plants[pool]) and not known.believes_occupied(pool)
}

pub spec fn is_best(pool: Size, taste: Taste, known: Memory, plants: [Plant]) -> Bool {
  will_do(pool, taste, known, plants) and every other in 0..plants.size {
    if will_do(other, taste, known, plants) {
      taste.misfit(plants[pool]) <= taste.misfit(plants[other])
    }
  }
}

// After any errand with a tadpole, and from home if she has none to carry, she starts a round of
// all the tadpoles that she knew of. She then takes its stops in turn, and doesn't break it off.
pub spec fn keeps_her_rounds(before: Mother, after: Mother, plants: [Plant]) -> Bool {
  is_looking = pool_in_sight(before, plants) is not none
  starts_round = (is_looking and before.errand is :carrying(_))
    or (is_ready_to_set_out(before) and after.errand is not :carrying(_))
  if starts_round {
    return is_permutation(after.memory.round, before.memory.notes())
  }

  after.memory.round == if is_looking { before.memory.round[1..] } else { before.memory.round[..] }
}

// She feeds her own tadpole if she finds it. She houses the one on her back if the pool is vacant
// and she still likes it, and feeds that too. Any other tadpole is left just as it was.
pub spec fn tends(
  frog: Mother,
  is_liked: Bool,
  found: Tadpole?,
  left: Tadpole?,
  tick: Int,
) -> Bool {
  match found {
    some(own) if own.mother == frog.id => is_fed(own, left, tick)
    none if frog.errand is :carrying(_) and is_liked =>
      is_fed(Tadpole { mother: frog.id }, left, tick)
    else => left == found
  }
}

spec fn is_fed(before: Tadpole, after: Tadpole?, tick: Int) -> Bool {
  after == Tadpole { ..before, hunger: max(before.hunger - nursery.egg_worth, 0), fed_at: tick }
}

// Whatever is in the pools that she isn't looking into, and whatever the journal says, she does the
// same. So she can't act on something that she hasn't seen, even without making a note of it.
//
// Nothing calls this, and it's here for its claim. That compares two runs of Mother.act, so it
// can't be one of act's own claims, and this can't be a proof fn, which has no vars for act to
// edit.
pub fn ignores_the_unseen(
  frog: Mother,
  taste: Taste,
  plants: [Plant],
  take one: (Nursery, Journal),
  take other: (Nursery, Journal),
  tick: Int,
) -> Bool {
  proved require frog.keeps_within(plants.size)
  proved require remembers_her_own(frog, one.0) and remembers_her_own(frog, other.0)
  proved require if pool_in_sight(frog, plants) is some(pool) {
    one.0.tadpoles.get(pool) == other.0.tadpoles.get(pool)
  }

  claim result

  var in_one = copy frog, in_other = copy frog
  in_one.act(taste, plants, edit one.0, edit one.1, tick)
  in_other.act(taste, plants, edit other.0, edit other.1, tick)
  in_one == in_other
}
