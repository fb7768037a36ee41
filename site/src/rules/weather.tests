import ./tree { Perch }

fn after_a_day(day: Int, edit garden: Garden) {
  for tick in (day - 1) * ticks_per_day..day * ticks_per_day { pass(edit garden, tick) }
}

test "a day of showers fills a pool under a gap, and hardly wets one under the leaves" {
  var garden = Garden()
  _ = garden.plant(:cup, Perch { limb: 3, x: 375 })
  _ = garden.plant(:cup, Perch { limb: 3, x: 600 })
  after_a_day(1, edit garden)
  expect garden.fallen == 320 * 3 + 107
  expect garden.plants[0].depth_mm() >= 27 and garden.plants[1].depth_mm() <= 1
}

test "nothing falls on a dry day, and a pool loses just what its rate says" {
  var garden = Garden()
  _ = garden.plant(:cup, Perch { limb: 2, x: 600 })
  for _ in 0..100 { garden.rain(600, 400) }
  for _ in 0..10 { garden.let_fall() }
  after_a_day(6, edit garden)
  expect garden.fallen == 100 and garden.evaporated == 28 and garden.held() == 72
}

test "a pool dries faster if it's wider, higher or sunnier" {
  cup = Plant { kind: :cup, perch: Perch { limb: 2, x: 600 } }
  expect evaporation(cup, :showers) == 19
  expect evaporation(Plant { ..cup, kind: :saucer }, :showers) == 23
  expect evaporation(Plant { ..cup, perch: Perch { limb: 4, x: 600 } }, :showers) == 24
  expect evaporation(Plant { ..cup, perch: Perch { limb: 2, x: 900 } }, :showers) == 23
}

expect day_of(899) == 1 and day_of(900) == 2
expect on_day(6) == :dry and on_day(7) == :showers
