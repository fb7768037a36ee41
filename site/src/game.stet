// The game that's being played, and its clock.
import ./rules/weather
import ./rules/world { World }

pub var world = World()

pub table Speed | label: Str | factor: F64 {
  normal        | "1×"       | 1.0
  double        | "2×"       | 2.0
  fast          | "4×"       | 4.0
}

pub var speed = Speed.normal
pub var is_paused = false

// How much of the next tick has passed.
pub var fraction = 0.0

// A hidden tab gets no frames, so a long gap counts as this many milliseconds.
const longest_frame = 250.0

task keep_time {
  run while not @is_paused

  var last_frame = await Window.next_frame()
  loop {
    now = await Window.next_frame()
    seconds = min(now - last_frame, longest_frame) / 1000.0
    @fraction += seconds * @speed.factor * F64(weather.ticks_per_second)
    last_frame = now
    while @fraction >= 1.0 {
      @world.advance()
      @fraction -= 1.0
    }
  }
}

pub fn toggle_pause() { @is_paused = not @is_paused }

pub fn play_at(chosen: Speed) {
  @speed = chosen
  @is_paused = false
}
