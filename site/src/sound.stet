// The band, the calls and the scrapes, all made from plain tones.
import browser
import icons { Icon }
import storage
import ./game
import ./presses { TapButton }
import ./rules/calls { Call }
import ./rules/cues { Cue, Pulse }

// Pitches are in semitones above the D by middle C.
const tune = [
  12, 12, 7, 9, 12, 14, 16, 14, 12, 9, 7, 9, 4, 7, 7, 7,
  9, 9, 12, 9, 7, 4, 2, 4, 7, 9, 4, 2, 0, 2, 0, 0,
]

live muted = storage.slot("muted", false)

var audio: AudioContext? = none

// The sound is ready by the first call, whether that's held by a key, the mouse or a finger.
tested claim game.held.is_empty() or @audio is not none

// A browser allows sound only from a click or a key press, so choosing a route calls this.
pub fn wake() {
  if @audio is none and window.supports("AudioContext") { @audio = AudioContext() }
}

pub view SoundButton() {
  <TapButton
    class="ghost icon"
    aria-label="Mute"
    data-tip="Mute"
    aria-pressed={@muted.value}
    on.press={@muted.set(not @muted.value)}
  >
    <Icon name={if @muted.value { icons.volume_x } else { icons.volume_2 }}/>
  </TapButton>
}

task accompany {
  run while game.phase == :playing and not @muted.value

  var before = Pulse(game.current, game.town)
  loop {
    _ = await Window.next_frame()
    after = Pulse(game.current, game.town)
    if @audio is some(context) {
      for cue in cues.between(before, after) { play(context, cue) }
    }

    before = after
  }
}

// A note starts `delay` seconds from now, and slides by `slide` semitones as it dies away.
data Note {
  pitch: Int,
  seconds: F64,
  volume: F64,
  wave: OscillatorType = :triangle,
  slide: Int = 0,
  delay: F64 = 0.0,
}

fn play(context: AudioContext, cue: Cue) {
  for note in notes_for(cue) { sound_note(context, note) }
}

fn notes_for(cue: Cue) -> List<Note> {
  match cue {
    :beat(number) => band(number)
    :call(call) => echoes(call)
    :crunch => [-31, -25, -18].map(pitch => Note {
      pitch,
      seconds: 0.5,
      volume: 0.1,
      wave: :sawtooth,
      slide: -9,
    })
    :creak => [Note { pitch: -22, seconds: 0.2, volume: 0.05, wave: :sawtooth, slide: 4 }]
    :whistle => [0.0, 0.22].map(delay => Note {
      pitch: 37,
      seconds: 0.3,
      volume: 0.07,
      wave: :sine,
      slide: 1,
      delay,
    })
    :bell => [-5, 7, 10, 19].map(pitch => Note { pitch, seconds: 4.0, volume: 0.08, wave: :sine })
    :fanfare => List.filled_by(6, step => Note {
      pitch: [0, 4, 7, 12, 7, 16][step],
      seconds: 0.9,
      volume: 0.14,
      delay: F64(step) * 0.15,
    })
  }
}

// A fife, and a drum on every other beat.
fn band(beat: Int) -> List<Note> {
  fife = Note { pitch: tune[beat % tune.size] + 12, seconds: 0.35, volume: 0.035 }
  drum = Note {
    pitch: if beat % 4 == 0 { -15 } else { -9 },
    seconds: 0.25,
    volume: 0.22,
    wave: :sine,
    slide: -14,
  }

  if beat % 2 == 0 { [fife, drum] } else { [fife] }
}

// A call is heard again and again, fainter as it goes down the ropes.
fn echoes(call: Call) -> List<Note> {
  (pitch, slide) = match call.effort {
    :ease => (0, -5)
    :steady => (-5, 0)
    :pull => (-5, 5)
  }

  List.filled_by(4, echo => Note {
    pitch: pitch + 2 * call.side.sign,
    seconds: 0.45,
    volume: 0.16 / F64(1 + echo * 2),
    slide,
    delay: F64(echo) * 0.9,
  })
}

fn hertz(pitch: Int) -> F64 { 293.66 * (F64(pitch) / 12.0).exp2() }

fn sound_note(context: AudioContext, note: Note) {
  start = context.current_time + note.delay
  end = start + note.seconds
  tone = OscillatorNode(context, type: note.wave)
  tone.frequency.set_value_at_time(hertz(note.pitch), start)
  tone.frequency.exponential_ramp_to_value_at_time(hertz(note.pitch + note.slide), end)
  volume = GainNode(context)
  volume.gain.set_value_at_time(0.0001, start)
  volume.gain.exponential_ramp_to_value_at_time(note.volume, start + 0.015)
  volume.gain.exponential_ramp_to_value_at_time(0.001, end)
  tone.connect(volume)
  volume.connect(context.destination)
  tone.start(start)
  tone.stop(end)
}
