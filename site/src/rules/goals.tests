import ./gardener
import ./weather
import ./world { World }

test "every goal can be met" {
  world = gardener.play_until(it => it.next_goal() is none or weather.day_of(it.tick) > 40)
  expect world.next_goal() is none
}

test "a branch that's left alone raises frogs, but doesn't thrive" {
  var world = World()
  for _ in 0..20 * weather.ticks_per_day { world.advance() }

  // The third tadpole is a golden stranger's, since she likes the high pool that nobody else does.
  expect world.goals_met == [:first_froglet, :granddaughter, :three_housed]
}
