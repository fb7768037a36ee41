import json
import ./gardener
import ./playing { play_to, untouched_until }
import ./record { Tally }
import ./weather
import ./world { World }

test "every goal can be met" {
  world =
    gardener.play_until(it => it.next_goal() is none or it.tick > 21_600, plan: :wicks_and_moves)
  expect world.tick == 21_600 and world.goals_met.size == 10
  expect world.record.finished == [Tally { first_day: 19, froglets: 12, lost: 0 }]
}

test "the first seven goals need no wicks" {
  world = gardener.play_until(it => it.tick == 12_411)
  expect world.goals_met.size == 7 and world.next_goal() == :first_wick
}

test "four wicks raise ten froglets, which meets a goal only as the season ends, reload or not" {
  var world = gardener.play_until(it => it.tick == 18_450, plan: :four_wicks)
  if each(true, false) { world = json.decode<World>(json.encode(world)) }
  play_to(edit world, 21_599)
  expect world.next_goal() == :season_of_eight
  world.advance()
  expect world.next_goal() == :season_of_twelve
  expect world.record.finished == [Tally { first_day: 19, froglets: 10, lost: 0 }]
}

test "a wick on every plant raises only seven" {
  world = gardener.play_until(it => it.tick == 21_600, plan: :wicks_everywhere)
  expect world.record.finished[0].froglets == 7 and world.next_goal() == :season_of_eight
}

test "eight froglets are enough whatever was lost, but twelve only if none was" {
  (froglets, lost, is_eight, is_twelve) = each(
    (7, 0, false, false),
    (8, 3, true, false),
    (11, 0, true, false),
    (12, 1, true, false),
    (13, 0, true, true),
  )

  // Two such seasons don't add up.
  seasons = [19, 37].map(day => "\{\"first_day\":{day},\"froglets\":{froglets},\"lost\":{lost}\}")
  kept = json.decode<Record>(`{"finished":[` + seasons.join(",") + "]}")
  expect is_met(:season_of_eight, Garden(), Colony(), kept) == is_eight
  expect is_met(:season_of_twelve, Garden(), Colony(), kept) == is_twelve
}

test "a branch that's left alone raises frogs, but doesn't thrive" {
  world = untouched_until(20 * weather.ticks_per_day)

  // The third tadpole is a golden stranger's, since she likes the high pool that nobody else does.
  expect world.goals_met == [:first_froglet, :granddaughter, :three_housed]
}

// Whether a player who looked at the branch would say that a goal was met.
fn looks_met(goal: Goal, world: World) -> Bool {
  frogs = world.colony.family.frogs
  froglets = frogs.filter(frog => frog.mother is not none)
  match goal {
    :three_linked => longest_cascade(world.garden) >= 3
    :four_linked => longest_cascade(world.garden) >= 4
    :three_housed => world.colony.nursery.tadpoles.size > 2
    :seven_housed => world.colony.nursery.tadpoles.size > 6
    :first_froglet => not froglets.is_empty()
    :granddaughter => froglets.any(frog => frog.mother is some(id) and frogs[id].mother is not none)
    :every_color => Set.of(froglets.map(frog => frog.line)).size == 4
    // The gardener hangs wicks after a dry day, so they have work to do at once.
    :first_wick => world.garden.plants.any(plant => plant.has_wick)
    :season_of_eight => world.tick >= 21_600 and froglets.count(frog => frog.since >= 16_200) >= 8
    :season_of_twelve => world.tick >= 21_600 and froglets.count(frog => frog.since >= 16_200) >= 12
  }
}

fn longest_cascade(garden: Garden) -> Int {
  List.filled_by(garden.plants.size, pool => garden.cascade_from(pool)).max() else 0
}

test "each goal is met on the very tick that it comes true" {
  goal = each(Goal.all)
  world = gardener.play_until(
    it => it.goals_met.has(goal) or (it.tick > 0 and looks_met(goal, it)),
    plan: :wicks_and_moves,
  )
  expect world.goals_met.has(goal) and looks_met(goal, world)
}
