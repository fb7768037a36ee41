import ./gardener
import ./weather
import ./world { World }

test "every goal can be met" {
  world = gardener.play_until(it => it.next_goal() is none or it.tick == 12_500)
  expect world.next_goal() is none
}

test "a branch that's left alone raises frogs, but doesn't thrive" {
  var world = World()
  for _ in 0..20 * weather.ticks_per_day { world.advance() }

  // The third tadpole is a golden stranger's, since she likes the high pool that nobody else does.
  expect world.goals_met == [:first_froglet, :granddaughter, :three_housed]
}

// Whether a player who looked at the branch would say that a goal was met.
fn looks_met(goal: Goal, world: World) -> Bool {
  frogs = world.colony.family.frogs
  froglets = frogs.filter(frog => frog.mother is not none)
  match goal {
    :three_linked => longest_cascade(world.garden) >= 3
    :four_linked => longest_cascade(world.garden) >= 4
    :three_housed => world.colony.nursery.tadpoles.size > 2
    :seven_housed => world.colony.nursery.tadpoles.size > 6
    :first_froglet => not froglets.is_empty()
    :granddaughter => froglets.any(frog => frog.mother is some(id) and frogs[id].mother is not none)
    :every_color => Set.of(froglets.map(frog => frog.line)).size == 4
  }
}

fn longest_cascade(garden: Garden) -> Int {
  List.filled_by(garden.plants.size, pool => garden.cascade_from(pool)).max() else 0
}

test "each goal is met on the very tick that it comes true" {
  goal = each(Goal.all)
  world = gardener.play_until(it => it.goals_met.has(goal) or (it.tick > 0 and looks_met(goal, it)))
  expect world.goals_met.has(goal) and looks_met(goal, world)
}
