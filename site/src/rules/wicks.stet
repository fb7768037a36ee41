// Moss wicks, which pass water down from pools that aren't full.
import ./garden { Garden }
import ./nursery { Nursery }
import ./plant

const ticks_per_drop = 10

// How many drops short of full a pool has to be, for a wick to fill it.
const least_room = 2 * plant.drops_per_mm

// Why a wick rests.
pub type Reason = tadpole | dry | over_ground | nearly_full(below: Size)
pub type Wick = filling(below: Size) | resting(Reason)

// What a pool's wick is doing, or none if it has no wick.
pub fn on_pool(garden: Garden, nursery: Nursery, pool: Size) -> Wick? {
  require pool < garden.plants.size

  own = garden.plants[pool]
  if not own.has_wick { return none }
  if nursery.tadpoles.has(pool) { return :resting(:tadpole) }
  if own.water == 0 { return :resting(:dry) }
  below = garden.pool_below(pool) else return :resting(:over_ground)
  room = garden.plants[below].capacity() - garden.plants[below].water
  if room < least_room { :resting(:nearly_full(below)) } else { :filling(below) }
}

// Gives every wick its turn, if this is a tick on which they draw.
pub fn draw(edit garden: Garden, nursery: Nursery, tick: Int) {
  if tick % ticks_per_drop != 0 { return }
  for pool in 0..garden.plants.size {
    if on_pool(garden, nursery, pool) is some(:filling(_)) { garden.draw_drop(pool) }
  }
}
