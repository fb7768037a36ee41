import json

// What a player can do. A pool's number is taken modulo the number of plants.
type Deed =
  | plant(Kind, Perch)
  | move(pool: u8, Perch)
  | tilt(pool: u8, Tilt)
  | replant(pool: u8, Kind)
  | wait(ticks: u8)

fn perform(edit world: World, deed: Deed) {
  count = world.garden.plants.size
  match deed {
    :plant(kind, perch) => _ = world.plant(kind, perch)
    :move(pool, perch) => world.move(Int(pool) % count, perch)
    :tilt(pool, tilt) => world.tilt(Int(pool) % count, tilt)
    :replant(pool, kind) => world.replant(Int(pool) % count, kind)
    :wait(ticks) => run(edit world, ticks)
  }
}

fn run(edit world: World, ticks: Int) {
  for _ in 0..ticks { world.advance() }
}

// Every tadpole is on its mother's rounds, so none is forgotten.
fn is_every_tadpole_remembered(world: World) -> Bool {
  world.colony.nursery.tadpoles.all((pool, tadpole) => {
    mother = world.colony.mother(tadpole.mother) else return false
    mother.memory.brood().any(note => note.pool == pool)
  })
}

fn has_elbow_room(world: World) -> Bool {
  plants = world.garden.plants
  plants.all(a => {
    plants.count(b => a.perch.limb == b.perch.limb and (a.perch.x - b.perch.x).abs() < 104) == 1
  })
}

test "whatever a player does, nobody is forgotten or crowded, and a save reads back" (
  deeds: List<Deed>,
) {
  var world = World()
  for deed in deeds {
    perform(edit world, deed)
    expect is_every_tadpole_remembered(world) and has_elbow_room(world) and world.pups() >= 0
  }

  expect json.try_decode<World>(json.encode(world)) == world and world.is_whole()
}

test "a froglet earns a pup, and comes back to house tadpoles of her own" {
  var world = World()
  expect world.pups() == 3
  while world.colony.family.froglet_count() == 0 { world.advance() }
  expect world.pups() == 4
  daughter = world.colony.family.frogs[1]
  expect daughter.mother == 0 and daughter.taste == world.colony.family.frogs[0].taste

  run(edit world, 12 * weather.ticks_per_day)
  expect world.colony.family.daughter_count(1) > 0
}

test "through a long game, every frog gets her turn and no tadpole is forgotten" {
  var world = World()
  world.tilt(1, 10)
  _ = world.plant(:vase, Perch { limb: 1, x: 540 })
  for _ in 0..30 * weather.ticks_per_day {
    world.advance()
    expect is_every_tadpole_remembered(world)
    expect 1 <= world.colony.mothers.size <= 4
  }

  expect world.colony.family.returned > 4
  expect json.try_decode<World>(json.encode(world)) == world and world.is_whole()
}

test "a plant with a tadpole in it can't be swapped, and there's no planting without a pup" {
  var world = World()
  while world.colony.nursery.tadpoles.size == 0 { world.advance() }
  pool = world.colony.nursery.tadpoles.keys()[0]
  world.replant(pool, :vase)
  expect world.garden.plants[pool].kind == :cup
  expect [300, 500, 700, 900].map(x => world.plant(:cup, Perch { limb: 1, x })) == [4, 5, 6, none]
}

test "a plant that's pushed against another stops beside it" {
  var world = World()
  world.move(2, Perch { limb: 2, x: 880 })
  expect world.garden.plants[2].perch == Perch { limb: 2, x: 801 }
}

// The first release saved this. A save that breaks a type's claim can't be read, so a new claim has
// to be true of the games that people already have.
const seventh_day: [u8] = embed "saves/seventh_day.json"

test "a game from the first release still loads, and plays on" {
  var world = json.decode<World>(seventh_day)
  expect world.tick == 5753 and world.colony.mothers.size == 4
  froglets = world.colony.family.froglet_count()
  run(edit world, 2 * weather.ticks_per_day)
  expect world.colony.family.froglet_count() > froglets
}
