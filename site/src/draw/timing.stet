// The time that a frame shows. `fraction` is how much of the next tick has passed.
import ../rules/weather
import ../rules/world { World }

// In ticks since the game began.
pub fn moment(world: World, fraction: F64) -> F64 { F64(world.tick) + fraction }

pub fn seconds(world: World, fraction: F64) -> F64 {
  moment(world, fraction) / F64(weather.ticks_per_second)
}
