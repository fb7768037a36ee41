// The game that's being played, and its clock.
import ./rules/weather
import ./rules/world { World }

pub var world = World()

// How much of the next tick has passed.
pub var fraction = 0.0

// A hidden tab gets no frames, so a long gap counts as this many milliseconds.
const longest_frame = 250.0

task keep_time {
  var last_frame = await Window.next_frame()
  loop {
    now = await Window.next_frame()
    @fraction += min(now - last_frame, longest_frame) * F64(weather.ticks_per_second) / 1000.0
    last_frame = now
    while @fraction >= 1.0 {
      @world.advance()
      @fraction -= 1.0
    }
  }
}
