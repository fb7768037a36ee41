// Moss wicks, which pass water down from pools that aren't full.
import ./garden { Garden }
import ./garden_rules { are_arranged_alike, is_at_spout }
import ./nursery { Nursery }
import ./plant

const ticks_per_drop = 10

// How many drops short of full a pool has to be, for a wick to fill it.
const least_room = 2 * plant.drops_per_mm

// Why a wick rests.
pub type Reason = tadpole | dry | over_ground | nearly_full(below: Size)
pub type Wick = filling(below: Size) | resting(Reason)

// What a pool's wick is doing, or none if it has no wick.
pub fn on_pool(garden: Garden, nursery: Nursery, pool: Size) -> Wick? {
  require pool < garden.plants.size
  claim (result is some(:filling(_))) == has_work(garden, garden, nursery, pool)
  claim if result is some(:filling(filled)) { garden.pool_below(pool) == filled }

  own = garden.plants[pool]
  if not own.has_wick { return none }
  if nursery.tadpoles.has(pool) { return :resting(:tadpole) }
  if own.water == 0 { return :resting(:dry) }
  below = garden.pool_below(pool) else return :resting(:over_ground)
  room = garden.plants[below].capacity() - garden.plants[below].water
  if room < least_room { :resting(:nearly_full(below)) } else { :filling(below) }
}

// Whether a pool's wick draws when its turn comes. By then the earlier pools are as they will be
// `after` all the turns, and the rest as they were `before`.
spec fn has_work(before: Garden, after: Garden, nursery: Nursery, pool: Size) -> Bool {
  below = before.pool_below(pool) else return false
  water_below = if below < pool { after.plants[below].water } else { before.plants[below].water }
  before.plants[pool].has_wick
    and not nursery.tadpoles.has(pool)
    and before.plants[pool].water > 0
    and water_below + 8 <= before.plants[below].capacity()
}

// Gives every wick its turn, if this is a tick on which they draw.
pub fn draw(edit garden: Garden, nursery: Nursery, tick: Int) {
  claim are_arranged_alike(old garden.plants, garden.plants)
  claim every pool, was in old garden.plants {
    draws = tick % 10 == 0 and has_work(old garden, garden, nursery, pool)
    garden.plants[pool].water == was.water - if draws { 1 } else { 0 }
  }

  // A wick never takes a drop from a pool with a tadpole in it.
  claim every pool, was in old garden.plants {
    if nursery.tadpoles.has(pool) { garden.plants[pool] == was }
  }

  // All that's drawn is in the air, at the spout of a pool that it was drawn from.
  claim garden.fallen == old garden.fallen
  claim garden.spilled == old garden.spilled and garden.evaporated == old garden.evaporated
  claim every drip in garden.drips {
    old garden.drips.has(drip) or any pool, was in old garden.plants {
      is_at_spout(drip, was) and garden.plants[pool].water < was.water
    }
  }

  if tick % ticks_per_drop != 0 { return }
  for pool in 0..garden.plants.size {
    invariant every other, was in old garden.plants {
      has_drawn = other < pool and has_work(old garden, garden, nursery, other)
      garden.plants[other].water == was.water - if has_drawn { 1 } else { 0 }
    }

    invariant every drip in garden.drips {
      old garden.drips.has(drip) or any other, was in old garden.plants {
        is_at_spout(drip, was) and garden.plants[other].water < was.water
      }
    }

    proof dashed_line_ignores_water(old garden, garden, pool)
    if on_pool(garden, nursery, pool) is some(:filling(_)) { garden.draw_drop(pool) }
  }
}

proof fn dashed_line_ignores_water(before: Garden, after: Garden, pool: Size) {
  require pool < before.plants.size and are_arranged_alike(before.plants, after.plants)
  claim after.pool_below(pool) == before.pool_below(pool)
}
