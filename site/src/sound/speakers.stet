// Plays the score through the browser's Web Audio.
import browser
import ../rules/gestures { Scene }
import ./score { Note }

// A browser allows sound only after a click or a key press, so this is made for the first cue.
var audio: AudioContext? = none

// Each cue has a fader of its own, so that a cut can stop notes that are already scheduled.
var fader: GainNode? = none

pub fn play(scene: Scene) {
  hush()
  if @audio is none and window.supports("AudioContext") { @audio = AudioContext() }
  context = @audio else return
  output = GainNode(context)
  output.connect(context.destination)
  for note in score.cue(scene) { schedule(note, context, output) }
  @fader = output
}

pub fn hush() {
  context = @audio else return
  if @fader is some(fader) {
    fader.gain.set_target_at_time(0.0, context.current_time, 0.04)
  }

  @fader = none
}

fn schedule(note: Note, context: AudioContext, output: GainNode) {
  start = context.current_time + note.start
  tone = OscillatorNode(context, frequency: note.hertz(), type: match note.instrument {
    :flute => :sine
    :reed => :triangle
    :brass => :sawtooth
  })

  envelope = GainNode(context, gain: 0.0)
  envelope.gain.set_value_at_time(0.0, start)
  envelope.gain.linear_ramp_to_value_at_time(note.volume, start + 0.02)
  envelope.gain.exponential_ramp_to_value_at_time(0.001, start + note.length)
  tone.connect(envelope)
  envelope.connect(output)
  tone.start(start)
  tone.stop(start + note.length)
}
