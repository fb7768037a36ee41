// Ways of playing a branch on, which the tests share.
import ./world { World }

pub fn play_for(edit world: World, ticks: Int) {
  for _ in 0..ticks { world.advance() }
}

pub fn play_to(edit world: World, tick: Int) {
  while world.tick < tick { world.advance() }
}

// A new branch that's left alone until this tick.
pub fn untouched_until(tick: Int) -> World {
  var world = World()
  play_to(edit world, tick)
  world
}

// A new branch on which pool B is tilted into C, just as its third tadpole is housed.
pub fn with_three_housed() -> World {
  var world = World()
  world.tilt(1, 15)
  while world.colony.nursery.tadpoles.size < 3 { world.advance() }

  world
}
