// Plays a restored chart as a tune. Each song has a note, and each week counts down to number one.
import browser
import ./board { Cell }
import ./chart { max_songs, week_count }
import ./game

// Two octaves of a pentatonic scale, in hertz, which sound well in any order.
const pitches: [F64; max_songs] = [
  261.6, 293.7, 329.6, 392.0, 440.0, 523.3, 587.3, 659.3, 784.0, 880.0,
]

const beat = 200ms

pub var is_playing = false

// The cell whose note is being played.
pub var sounding: Cell? = none

var audio: AudioContext? = none

pub fn start() {
  // A browser allows sound only after a click, so this can't be made any sooner.
  if @audio is none and window.supports("AudioContext") { @audio = AudioContext() }
  @is_playing = true
}

pub fn stop() {
  @is_playing = false
  @sounding = none
}

task stop_when_chart_changes {
  restart on game.tape, game.is_solved

  stop()
}

task play {
  run while @is_playing

  chart = copy game.puzzle.answer
  for week in 0..week_count {
    for position in reverse 1..=chart.shape.positions {
      pitch = pitches[chart.song_at(week, position)]
      @sounding = Cell { week, position }
      ring(pitch, 0.5)
      if position == 1 { ring(pitch / 2.0, 1.4) }
      await sleep(if position == 1 { beat * 3 } else { beat })
    }
  }

  stop()
}

fn ring(pitch: F64, seconds: F64) {
  context = @audio else return
  now = context.current_time
  tone = OscillatorNode(context, frequency: pitch, type: :triangle)
  volume = GainNode(context)
  volume.gain.set_value_at_time(0.2, now)
  volume.gain.exponential_ramp_to_value_at_time(0.001, now + seconds)
  tone.connect(volume)
  volume.connect(context.destination)
  tone.start(now)
  tone.stop(now + seconds)
}
