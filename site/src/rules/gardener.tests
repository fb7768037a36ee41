// A sensible player, for tests that need a branch that's well along.
import ./plant { Kind }
import ./tree { Perch }
import ./world { World }

// Where each pup goes, in turn.
const layout: List<(Kind, Perch)> = [
  (:vase, Perch { limb: 1, x: 540 }),
  (:cup, Perch { limb: 3, x: 310 }),
  (:cup, Perch { limb: 2, x: 310 }),
  (:vase, Perch { limb: 1, x: 310 }),
  (:cup, Perch { limb: 4, x: 880 }),
  (:cup, Perch { limb: 3, x: 880 }),
  (:cup, Perch { limb: 2, x: 420 }),
  (:vase, Perch { limb: 1, x: 420 }),
  (:cup, Perch { limb: 1, x: 900 }),
  (:saucer, Perch { limb: 4, x: 480 }),
  (:cup, Perch { limb: 3, x: 560 }),
  (:cup, Perch { limb: 4, x: 990 }),
]

// What the gardener does about the dry season, as the first one begins.
pub type Plan = no_wicks | four_wicks | wicks_everywhere | wicks_and_moves

fn prepare(edit world: World, plan: Plan) {
  match plan {
    :no_wicks => {}
    :four_wicks => for pool in [0, 1, 8, 9] { world.set_wick(pool, true) }
    :wicks_everywhere => for pool in 0..16 { world.set_wick(pool, true) }
    :wicks_and_moves => {
      prepare(edit world, :four_wicks)
      world.move(7, Perch { limb: 2, x: 644 })
      world.move(12, Perch { limb: 3, x: 984 })
    }
  }
}

pub fn play_until(is_done: fn(World) -> Bool, plan: Plan = :no_wicks) -> World {
  var world = World()
  world.tilt(1, 15)
  while not is_done(world) {
    if layout.get(world.garden.plants.size - 4) is some((kind, perch)) {
      _ = world.plant(kind, perch)
    }

    if world.tick == 16_200 { prepare(edit world, plan) }
    world.advance()
  }

  world
}
