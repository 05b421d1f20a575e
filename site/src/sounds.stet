// The sounds that mark a voyage's events, all made from plain tones.
import browser
import storage
import ./rules/logbook { Event }

live muting = storage.slot("is_muted", false)
pub live is_muted = @muting.value

// A note that slides from one pitch to another as it dies away. Its times are in seconds.
pub data Note { from: F64, to: F64, start: F64 = 0.0, length: F64, volume: F64 = 0.12 }

// No test can hear the browser, so a test puts a speaker of its own here.
pub port Speaker {
  play(notes: List<Note>)

  // Ends every note that has been played, including those that have yet to start.
  hush()
}

pub fn toggle_mute() { @muting.set(not @is_muted) }

pub fn hush() { Speaker.hush() }

// Another tab can turn the sound off too.
task hush_when_muted {
  run while @is_muted

  hush()
}

pub fn play_event(event: Event) { play(notes_for(event)) }

pub fn play_ending(is_delivered: Bool) {
  play(if is_delivered { horn(0.0, 0.5) + horn(0.6, 0.5) + horn(1.2, 1.8) } else { rumble(3.0) })
}

fn notes_for(event: Event) -> List<Note> {
  match event {
    :made_fast => horn(0.0, 0.3) + horn(0.35, 0.7)
    :cast_off => [Note { from: 260.0, to: 110.0, length: 0.3 }]
    :began_rocking => List.filled_by(4, groan => {
      Note {
        from: 70.0 + 12.0 * F64(groan),
        to: 130.0 + 20.0 * F64(groan),
        start: 1.7 * F64(groan),
        length: 1.4,
      }
    })
    :rolled(_) => rumble(2.4)
    :grounded => rumble(0.9)
  }
}

fn horn(start: F64, length: F64) -> List<Note> {
  [196.0, 247.0].map(pitch => Note { from: pitch, to: pitch, start, length, volume: 0.07 })
}

// Low tones that are out of tune with each other beat like falling ice.
fn rumble(length: F64) -> List<Note> {
  [83.0, 97.0, 118.0, 139.0, 171.0].map(pitch => Note {
    from: pitch,
    to: pitch / 3.0,
    length,
    volume: 0.08,
  })
}

fn play(notes: [Note]) {
  if not @is_muted { Speaker.play(notes) }
}

pub data WebAudio {}

pub WebAudio is Speaker {
  fn play(self, notes: List<Note>) { start_tones(notes) }
  fn hush(self) { stop_tones() }
}

// A browser allows sound only after a click or a key press, so this is made for the first note.
var audio: AudioContext? = none
var tones = List<OscillatorNode>()

fn start_tones(notes: [Note]) {
  if @audio is none and window.supports("AudioContext") { @audio = AudioContext() }
  context = @audio else return
  for note in notes { @tones.push(sound(context, note)) }
}

fn stop_tones() {
  for tone in @tones { tone.stop() }
  @tones.clear()
}

fn sound(context: AudioContext, note: Note) -> OscillatorNode {
  start = context.current_time + note.start
  end = start + note.length
  tone = OscillatorNode(context, type: :sawtooth)
  tone.frequency.set_value_at_time(note.from, start)
  tone.frequency.exponential_ramp_to_value_at_time(note.to, end)
  muffler = BiquadFilterNode(context, type: :lowpass, frequency: 650.0)
  volume = GainNode(context, gain: 0.0)
  volume.gain.set_value_at_time(0.0, start)
  volume.gain.linear_ramp_to_value_at_time(note.volume, start + 0.05)
  volume.gain.linear_ramp_to_value_at_time(0.0, end)
  tone.connect(muffler)
  muffler.connect(volume)
  volume.connect(context.destination)
  tone.start(start)
  tone.stop(end)
  tone
}
