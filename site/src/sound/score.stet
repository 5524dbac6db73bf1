// The film's music: a short cue for each kind of scene.
import ../rules/gestures { Scene }

pub type Instrument = flute | reed | brass

// `pitch` is a MIDI note number, and times are in seconds from the start of the cue.
pub data Note {
  pitch: Int,
  start: F64,
  length: F64,
  instrument: Instrument = :reed,
  volume: F64 = 0.1,
}

pub fn Note.hertz(self) -> F64 { 440.0 * (F64(@pitch - 69) / 12.0).exp2() }

pub fn cue(scene: Scene) -> List<Note> {
  match scene {
    :fright => tune([38, 45, 62, 63, 68, 74], 0.01, 2.2, :brass, 0.035)
    :suspense =>
      tune(repeated([40, 41], 6), 0.6, 0.6, :reed, 0.16) + tune([88, 89], 2.0, 5.0, :flute, 0.02)
    :chase => tune(repeated([45, 45, 57, 45, 48, 45, 51, 52], 6), 0.15, 0.2, :brass, 0.045)
    :joke => tune([60, 64, 67, 72, 67, 76, 48], 0.16, 0.3, :reed, 0.13)
    :dull => tune([55, 52, 55, 52, 55], 1.5, 1.6, :flute, 0.07)
    :romance => tune([53, 60, 65, 69, 72, 76, 50, 57, 65, 69, 74, 72], 0.5, 2.2, :flute, 0.08)
    :silence => heartbeat()
  }
}

// The film makes no sound at all here. This is you.
fn heartbeat() -> List<Note> {
  List.filled_by(16, thump => Note {
    pitch: 33,
    start: 0.6 + 0.9 * F64(thump / 2) + 0.22 * F64(thump % 2),
    length: 0.2,
    instrument: :flute,
    volume: 0.35,
  })
}

fn tune(
  pitches: List<Int>,
  step: F64,
  length: F64,
  instrument: Instrument,
  volume: F64,
) -> List<Note> {
  List.filled_by(pitches.size, at => Note {
    pitch: pitches[at],
    start: step * F64(at),
    length,
    instrument,
    volume,
  })
}

fn repeated(pitches: List<Int>, times: Size) -> List<Int> {
  List.filled(times, pitches).flat_map(bar => bar)
}

expect Note { pitch: 57, start: 0.0, length: 1.0 }.hertz() == 220.0

// Every cue is over by the end of an eight-second shot.
expect Scene.all.all(scene => cue(scene).all(note => note.start + note.length <= 8.0))
