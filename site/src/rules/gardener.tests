// A sensible player, for tests that need a branch that's well along.
import ./plant { Kind }
import ./tree { Perch }
import ./world { World }

// Where each pup goes, in turn.
const layout: List<(Kind, Perch)> = [
  (:vase, Perch { limb: 1, x: 540 }),
  (:cup, Perch { limb: 3, x: 310 }),
  (:cup, Perch { limb: 2, x: 310 }),
  (:vase, Perch { limb: 1, x: 310 }),
  (:cup, Perch { limb: 4, x: 880 }),
  (:cup, Perch { limb: 3, x: 880 }),
  (:cup, Perch { limb: 2, x: 420 }),
  (:vase, Perch { limb: 1, x: 420 }),
  (:cup, Perch { limb: 1, x: 900 }),
  (:saucer, Perch { limb: 4, x: 480 }),
  (:cup, Perch { limb: 3, x: 560 }),
  (:cup, Perch { limb: 4, x: 990 }),
]

pub fn play_until(is_done: fn(World) -> Bool) -> World {
  var world = World()
  world.tilt(1, 15)
  while not is_done(world) {
    if layout.get(world.garden.plants.size - 4) is some((kind, perch)) {
      _ = world.plant(kind, perch)
    }

    world.advance()
  }

  world
}
