// A cup on the top limb that leans right, over an upright saucer.
fn two_pools() -> Garden {
  var garden = Garden()
  _ = garden.plant(:cup, Perch { limb: 4, x: 400 })
  _ = garden.plant(:saucer, Perch { limb: 3, x: 490 })
  garden.reshape(0, :cup, 15)
  garden
}

fn settle(edit garden: Garden) {
  while not garden.drips.is_empty() { garden.let_fall() }
}

fn shower(edit garden: Garden, x: Int, drops: Int) {
  for _ in 0..drops { garden.rain(x, 0) }
  settle(edit garden)
}

fn waters(garden: Garden) -> List<Int> { garden.plants.map(p => Int(p.water)) }

test "a full pool passes its overflow to the next, and the last one spills" {
  var garden = two_pools()
  shower(edit garden, 400, 130)
  expect waters(garden) == [100, 30] and garden.spilled == 0
  shower(edit garden, 400, 60)
  expect waters(garden) == [100, 80] and garden.spilled == 10 and garden.fallen == 190
}

test "rain that two plants are under goes to the higher one alone" {
  var garden = two_pools()
  expect garden.plants.all(p => p.is_open_to(446))
  shower(edit garden, 446, 7)
  expect waters(garden) == [7, 0]
}

test "rain that misses every plant is spilled" {
  var garden = two_pools()
  shower(edit garden, 900, 5)
  expect waters(garden) == [0, 0] and garden.spilled == 5
}

test "tipping a full plant pours out what it can't hold, and righting it brings nothing back" {
  var garden = two_pools()
  shower(edit garden, 400, 100)
  garden.reshape(0, :cup, 30)
  expect waters(garden) == [76, 0] and garden.in_the_air() == 24
  garden.reshape(0, :cup, 0)
  settle(edit garden)
  expect waters(garden) == [76, 24]
}

test "a dry pool has nothing to evaporate" {
  var garden = two_pools()
  shower(edit garden, 400, 1)
  for _ in 0..3 { garden.evaporate(0) }
  expect garden.evaporated == 1 and garden.held() == 0
}

test "plants can't be crowded, but one doesn't get in its own way" {
  var garden = two_pools()
  expect not garden.plant(:vase, Perch { limb: 4, x: 503 })
  expect garden.plant(:vase, Perch { limb: 4, x: 504 })
  expect not garden.move(0, Perch { limb: 4, x: 401 })
  expect garden.move(0, Perch { limb: 4, x: 399 })
}

test "a cascade is as long as the pools that it links" {
  var garden = two_pools()
  expect garden.cascade_from(0) == 2 and garden.cascade_from(1) == 1
  garden.reshape(0, :cup, -15)
  expect garden.cascade_from(0) == 1
}

test "overflow really lands in the pool that's said to be below" (plants: List<Plant>) {
  var garden = Garden()
  for p in plants {
    if garden.plant(p.kind, p.perch) { garden.reshape(garden.plants.size - 1, p.kind, p.tilt) }
  }

  for pool, p in garden.plants {
    var trial = copy garden
    for _ in 0..=p.capacity() { trial.rain(p.mouth_x(), p.rim_y() - 1) }
    settle(edit trial)
    expect trial.plants[pool].water == p.capacity()
    if garden.pool_below(pool) is some(below) {
      expect trial.plants[below].water == 1
    } else {
      expect trial.spilled == 1
    }
  }
}
