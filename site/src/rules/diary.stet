// All that you've done in an evening. The evening itself is worked out from this and its ticket, so
// nothing else can change it.
import json { Json }
import ./ending { Parting }
import ./evening { Evening }
import ./gestures { Gesture }
import ./reading { Reading }
import ./sight

// `shots` has your gesture, if any, for each shot that's over. `gesture` is for the one on the
// screen. `reading` has your answers at the corner, once you've given any.
pub type Diary {
  shots: List<Gesture?>,
  gesture: Gesture? = none,
  pub readonly reading: Reading? = none,
  pub readonly parting: Parting? = none,
}
  // No gesture is ever taken back, or moved to another shot.
  claim every pub method {
    @shots[..old @shots.size] == old @shots
      and (old @gesture is none or (@shots + [@gesture])[old @shots.size] == old @gesture)
  }
  // Saying your piece is what shows you the truth, so after that neither it nor an answer changes.
  claim every pub method {
    if old @parting is not none { @parting == old @parting and @reading == old @reading }
  }

pub Diary is Json

// What's saved is read back exactly, so an evening goes on from it just as it would have.
pub proof fn reads_back(diary: Diary) {
  claim json.try_decode<Diary>(json.encode(diary)) == some(diary)
}

pub fn Diary.new() -> Diary { Diary { shots: [] } }

pub fn Diary.make(edit self, gesture: Gesture) {
  // In the evening that comes of it, that's one gesture and nothing else.
  claim if old @gesture is none {
    every start: Evening {
      @evening(start) == with_gesture((old self).evening(start), gesture)
    }
  }

  if @gesture is none { @gesture = gesture }
}

pub fn Diary.next_shot(edit self) {
  // And this is one change of shot.
  claim every start: Evening { @evening(start) == advanced((old self).evening(start)) }

  @shots.push(@gesture)
  @gesture = none
}

pub fn Diary.answer(edit self, answers: Reading) {
  claim if old @parting is none { @reading == some(answers) }

  // The ending goes by the evening and your parting words, and an answer touches neither.
  claim every start: Evening { @evening(start) == (old self).evening(start) }
  claim @parting == old @parting

  if @parting is none { @reading = answers }
}

pub fn Diary.part_with(edit self, parting: Parting) {
  claim every start: Evening { @evening(start) == (old self).evening(start) }
  claim @reading == old @reading

  if @parting is none { @parting = parting }
}

// `start` is the evening as it was in the lobby.
pub fn Diary.evening(self, start: Evening) -> Evening {
  with_gesture(@as_shot_began(start), @gesture)
}

pub fn Diary.as_shot_began(self, start: Evening) -> Evening {
  claim result == replayed(start, @shots)

  var date = start
  for at, gesture in @shots {
    invariant date == replayed(start, @shots[..at])

    date = advanced(with_gesture(date, gesture))
  }

  date
}

// Whether someone could really have played this, which a damaged save needn't be.
pub fn Diary.is_possible(self, start: Evening) -> Bool {
  if @shots.size > start.film.shots.size { return false }
  date = @evening(start)
  made = date.beats().map(beat => beat.your_gesture())
  if not date.is_over {
    return made == @shots + [@gesture] and @parting is none and @reading is none
  }

  if made != @shots or @gesture is not none { return false }
  if not date.is_blind { return @reading is none }
  (answers, seen) = (@reading else Reading {}, sight.of(date))
  answers.fits(seen) and (@parting is none or answers.is_complete(seen))
}

spec fn replayed(start: Evening, shots: [Gesture?]) -> Evening {
  if shots.is_empty() { return start }
  advanced(with_gesture(replayed(start, shots[..shots.size - 1]), shots[shots.size - 1]))
}

pub fn with_gesture(take before: Evening, gesture: Gesture?) -> Evening {
  var date = before
  if gesture is some(made) { date.act(made) }
  date
}

fn advanced(take before: Evening) -> Evening {
  var date = before
  date.advance()
  date
}
