// What the tests share to play a branch on, with or without a player.
import ./plant { Kind, Tilt }
import ./tree { Perch }
import ./world { World }

pub fn play_for(edit world: World, ticks: Int) {
  for _ in 0..ticks { world.advance() }
}

pub fn play_to(edit world: World, tick: Int) {
  while world.tick < tick { world.advance() }
}

// A new branch that's left alone until this tick.
pub fn untouched_until(tick: Int) -> World {
  var world = World()
  play_to(edit world, tick)
  world
}

// A new branch on which pool B is tilted into C, just as its third tadpole is housed.
pub fn with_three_housed() -> World {
  var world = World()
  world.tilt(1, 15)
  while world.colony.nursery.tadpoles.size < 3 { world.advance() }

  world
}

// What a player can do. A pool's number is taken modulo the number of plants.
pub type Deed =
  | plant(Kind, Perch)
  | move(pool: u8, Perch)
  | tilt(pool: u8, Tilt)
  | replant(pool: u8, Kind)
  | set_wick(pool: u8, Bool)
  | wait(ticks: u8)

pub fn perform(edit world: World, deed: Deed) {
  count = world.garden.plants.size
  match deed {
    :plant(kind, perch) => _ = world.plant(kind, perch)
    :move(pool, perch) => world.move(Int(pool) % count, perch)
    :tilt(pool, tilt) => world.tilt(Int(pool) % count, tilt)
    :replant(pool, kind) => world.replant(Int(pool) % count, kind)
    :set_wick(pool, has_wick) => world.set_wick(Int(pool) % count, has_wick)
    :wait(ticks) => play_for(edit world, ticks)
  }
}

// Every tadpole is on its mother's rounds, so none is forgotten.
pub fn is_every_tadpole_remembered(world: World) -> Bool {
  world.colony.nursery.tadpoles.all((pool, tadpole) => {
    mother = world.colony.mother(tadpole.mother) else return false
    mother.memory.brood().any(note => note.pool == pool)
  })
}
