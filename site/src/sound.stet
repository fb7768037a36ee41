// Each trickle plinks as it lands, lower in a deeper pool, so that a cascade plays a chord.
import browser
import ./game
import ./rules/garden { Garden, catcher }

pub var is_on = false

// A browser allows sound only after a click, so this is made when it's first turned on.
var audio: AudioContext? = none

pub fn toggle() {
  if @audio is none and window.supports("AudioContext") { @audio = AudioContext() }
  @is_on = not @is_on
}

task plink {
  run while @is_on and not game.is_paused and game.sheet is none

  loop {
    await sleep(Duration.from_ms(130 + Random.below(220)))

    // A hidden tab has no frames, and its drops hang in the air.
    _ = await Window.next_frame()
    pools = splashing_pools(game.world.garden)
    if pools.is_empty() { continue }
    pool = pools[Random.below(pools.size)]
    Speaker.play(pitch(game.world.garden.plants[pool].depth_mm()), 1.12, 0.35, 0.05)
  }
}

// A froglet announces herself with a little trill.
task chirp {
  run while @is_on

  var heard = game.world.colony.family.froglet_count()
  loop {
    await sleep(250ms)
    count = game.world.colony.family.froglet_count()
    for _ in 0..if count > heard { 4 } else { 0 } {
      Speaker.play(1900.0, 1.3, 0.07, 0.04)
      await sleep(90ms)
    }

    heard = count
  }
}

// The pools that a trickle is about to land in.
fn splashing_pools(garden: Garden) -> List<Size> {
  garden.drips
    .filter(drip => drip.source is :leaf)
    .filter_map(drip => catcher(garden.plants, drip.x, drip.y, drip.y + 36))
}

// A pentatonic scale, in which any notes sound well together.
const notes: List<F64> = [1175.0, 1047.0, 880.0, 784.0, 659.0, 587.0, 523.0, 440.0, 392.0, 330.0]

fn pitch(depth_mm: Int) -> F64 { notes[min(depth_mm / 5, notes.size - 1)] }

expect pitch(0) == 1175.0 and pitch(32) == 523.0 and pitch(46) == 330.0

// Plays a note that slides up by the factor `slide` as it starts, as a drop of water does. It's a
// port so that a test can listen.
pub port Speaker {
  play(frequency: F64, slide: F64, seconds: F64, loudness: F64)
}

pub data WebAudio {}

pub WebAudio is Speaker {
  fn play(self, frequency: F64, slide: F64, seconds: F64, loudness: F64) {
    play_tone(frequency, slide, seconds, loudness)
  }
}

fn play_tone(frequency: F64, slide: F64, seconds: F64, loudness: F64) {
  context = @audio else return
  now = context.current_time
  tone = OscillatorNode(context, type: :sine)
  tone.frequency.set_value_at_time(frequency / slide, now)
  tone.frequency.exponential_ramp_to_value_at_time(frequency, now + 0.04)
  volume = GainNode(context)
  volume.gain.set_value_at_time(0.0001, now)
  volume.gain.exponential_ramp_to_value_at_time(loudness, now + 0.006)
  volume.gain.exponential_ramp_to_value_at_time(0.0001, now + seconds)
  tone.connect(volume)
  volume.connect(context.destination)
  tone.start(now)
  tone.stop(now + seconds)
}
