import ./tree { Perch }

fn after_a_day(day: Int, edit garden: Garden) {
  for tick in (day - 1) * ticks_per_day..day * ticks_per_day { pass(edit garden, Nursery(), tick) }
}

test "a day of showers fills a pool under a gap, and hardly wets one under the leaves" {
  var garden = Garden()
  _ = garden.plant(:cup, Perch { limb: 3, x: 375 })
  _ = garden.plant(:cup, Perch { limb: 3, x: 600 })
  after_a_day(1, edit garden)
  expect garden.fallen == 320 * 3 + 107
  expect garden.plants[0].depth_mm() >= 27 and garden.plants[1].depth_mm() <= 1
}

test "nothing falls on a dry day, and a pool loses just what its rate says" {
  var garden = Garden()
  _ = garden.plant(:cup, Perch { limb: 2, x: 600 })
  for _ in 0..100 { garden.rain(600, 400) }
  for _ in 0..10 { garden.let_fall() }
  after_a_day(6, edit garden)
  expect garden.fallen == 100 and garden.evaporated == 28 and garden.held() == 72
}

test "a pool dries faster if it's wider, higher or sunnier" {
  cup = Plant { kind: :cup, perch: Perch { limb: 2, x: 600 } }
  expect evaporation(cup, :showers) == 19
  expect evaporation(Plant { ..cup, kind: :saucer }, :showers) == 23
  expect evaporation(Plant { ..cup, perch: Perch { limb: 4, x: 600 } }, :showers) == 24
  expect evaporation(Plant { ..cup, perch: Perch { limb: 2, x: 900 } }, :showers) == 23
}

expect day_of(899) == 1 and day_of(900) == 2
expect on_day(6) == :dry and on_day(7) == :showers

test "each day of the week has its own rain, and a third of a stray drop with each tick of it" {
  var garden = Garden(), totals = List<Int>()
  for day in 1..=7 {
    before = garden.fallen
    after_a_day(day, edit garden)
    totals.push(garden.fallen - before)
  }

  showers = 320 * 3 + 107
  expect totals == [showers, showers, 420 + 140, 460 * 5 + 154, showers, 0, showers]
}

test "on a full branch, every pool dries at its own rate" {
  var garden = Garden()
  for pool in 0..16 {
    _ = garden.plant(plant.Kind.all[pool % 3], garden.free_perch() else panic("no room"))
    for _ in 0..80 {
      garden.rain(garden.plants[pool].mouth_x(), garden.plants[pool].rim_y() - 1)
    }
  }

  garden.let_fall()
  after_a_day(6, edit garden)
  expect garden.plants.all(p => p.water == 80 - evaporation(p, :dry))
}

test "days 19 to 24 are misty, and so on every 18 days, and the rest keep their weather" {
  days = List.filled_by(80, i => i + 1)
  misty = [19, 37, 55, 73].flat_map(first => List.filled_by(6, i => first + i))
  expect days.filter(day => on_day(day) == :mist) == misty
  expect days.all(day => misty.has(day) or on_day(day) == on_day((day - 1) % 6 + 1))
  expect on_day(25) == :showers
}

expect [18, 19, 24, 25, 39].map(day => season_day(day)) == [none, 1, 6, none, 3]
expect [1, 18, 25, 36].map(day => days_to_season(day)) == [18, 1, 12, 1]

test "on a misty day 160 drops fall, and a pool dries twice as fast as in the rain" {
  (day, fallen, dried) = each((19, 160, 46), (25, 1067, 23))
  var garden = Garden()
  _ = garden.plant(:cup, Perch { limb: 2, x: 905 })
  for _ in 0..100 { garden.rain(905, 400) }
  for _ in 0..10 { garden.let_fall() }
  after_a_day(day, edit garden)
  expect garden.fallen == 100 + fallen and garden.evaporated == dried
}
