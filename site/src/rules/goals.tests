import ./plant { Kind }
import ./tree { Perch }
import ./weather
import ./world { World }

// Where a sensible player might put each pup, in turn.
const layout: List<(Kind, Perch)> = [
  (:vase, Perch { limb: 1, x: 540 }),
  (:cup, Perch { limb: 3, x: 310 }),
  (:cup, Perch { limb: 2, x: 310 }),
  (:vase, Perch { limb: 1, x: 310 }),
  (:cup, Perch { limb: 4, x: 880 }),
  (:cup, Perch { limb: 3, x: 880 }),
  (:cup, Perch { limb: 2, x: 420 }),
]

fn play(days: Int, pups: [(Kind, Perch)], tilt: Int) -> World {
  var world = World()
  world.tilt(1, tilt)
  for _ in 0..days * weather.ticks_per_day {
    if pups.get(world.garden.plants.size - 4) is some((kind, perch)) {
      _ = world.plant(kind, perch)
    }

    world.advance()
  }

  world
}

test "every goal can be met" { expect play(40, layout, 15).next_goal() is none }

test "a branch that's left alone raises frogs, but doesn't thrive" {
  // The third tadpole is a golden stranger's, since she likes the high pool that nobody else does.
  expect play(20, [], 0).goals_met == [:first_froglet, :granddaughter, :three_housed]
}
