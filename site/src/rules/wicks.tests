import ./playing { untouched_until }
import ./tree { Perch }
import ./world { World }

// Plays up to a tick, and returns the tick on which each drop was drawn.
fn draws_until(edit world: World, end: Int) -> List<Int> {
  var ticks = List<Int>()
  while world.tick < end {
    before = world.garden.wicked
    world.advance()
    for _ in before..world.garden.wicked { ticks.push(world.tick - 1) }
  }

  ticks
}

fn wick_on(world: World, pool: Size) -> Wick? { on_pool(world.garden, world.colony.nursery, pool) }

fn waters(garden: Garden) -> List<Int> { garden.plants.map(p => Int(p.water)) }

test "a wick draws a drop every ten ticks, until a tadpole moves in" {
  var world = untouched_until(400)
  _ = world.plant(:saucer, Perch { limb: 1, x: 450 })
  world.set_wick(1, true)
  expect wick_on(world, 1) == :filling(4) and wick_on(world, 4) is none
  expect draws_until(edit world, 900) == List.filled_by(21, i => 400 + 10 * i)
  expect world.colony.journal.entries.any(it => it.tick == 604 and it.event == :housed(0, 1))
  expect wick_on(world, 1) == :resting(:tadpole)
  expect waters(world.garden)[1] == 90 and waters(world.garden)[4] == 7
}

test "a wick starts by itself once the froglet has left" {
  var world = untouched_until(1250)
  _ = world.plant(:saucer, Perch { limb: 1, x: 905 })
  world.set_wick(3, true)
  expect draws_until(edit world, 1800).first() == 1370
  expect waters(world.garden)[3..] == [70, 31]
}

test "a wick rests until the pool below is 2 mm short of full" {
  var world = World()
  world.set_wick(0, true)
  expect wick_on(world, 0) == :resting(:nearly_full(1))
  expect draws_until(edit world, 900) == [600, 640, 670, 700, 740, 770, 800, 840, 870]
}

test "wicks that hang over the ground change nothing" {
  var world = World()
  for pool in [1, 3] { world.set_wick(pool, true) }
  expect wick_on(world, 1) == :resting(:over_ground)
  expect draws_until(edit world, 3000).is_empty()

  for pool in [1, 3] { world.set_wick(pool, false) }
  expect world == untouched_until(3000)
}

// Upright cups with wicks, one above another. Each is given as its limb and its drops, of 128.
fn stack(cups: [(tree.Limb, Int)]) -> Garden {
  var garden = Garden()
  for pool, (limb, drops) in cups {
    _ = garden.plant(:cup, Perch { limb, x: 600 })
    garden.set_wick(pool, true)
    for _ in 0..drops { garden.rain(600, garden.plants[pool].rim_y() - 1) }
  }

  garden.let_fall()
  garden
}

test "wicks take their turns in letter order, so one can make room for a later one" {
  var top_first = stack([(3, 50), (2, 121), (1, 0)])
  var middle_first = stack([(2, 121), (3, 50), (1, 0)])
  draw(edit top_first, Nursery(), 0)
  draw(edit middle_first, Nursery(), 0)
  expect waters(top_first) == [50, 120, 0] and waters(middle_first) == [120, 49, 0]
}

test "of several reasons to rest, a tadpole comes first, and then a dry pool" {
  // The first pool is dry, and is over the ground or over a full pool.
  garden = stack([(each(1, 3), 0), (2, 128)])
  var nursery = Nursery()
  expect on_pool(garden, nursery, 0) == :resting(:dry)
  nursery.house(0, 0)
  expect on_pool(garden, nursery, 0) == :resting(:tadpole)
}

test "a plant starts without a wick, and keeps one when it's moved, tilted or swapped" {
  var world = World()
  world.set_wick(2, true)
  world.move(2, Perch { limb: 1, x: 700 })
  world.tilt(2, -20)
  world.replant(2, :vase)
  _ = world.plant(:cup, Perch { limb: 2, x: 540 })
  expect world.garden.plants.map(p => p.has_wick) == [false, false, true, false, false]
}
