// The figures that are shown after the film.
import ./beat { Beat }
import ./evening { Evening }
import ./gestures { says }

// What you could have counted from your seat. A gesture is `unexplained` if neither the film nor
// their habit covers it.
pub data Evidence { gestures: Int, unexplained: Int, returned: Int, drew_away: Int }

pub fn evidence(date: Evening) -> Evidence {
  beats = date.beats()
  Evidence {
    gestures: beats.count(beat => beat.signal is not none),
    unexplained: beats.count(beat => is_unexplained(beat, date)),
    returned: beats.count(beat => beat.move?.reaction is some(:returned | :took_hand)),
    drew_away: beats.count(beat => beat.move?.reaction == some(:drew_away)),
  }
}

fn is_unexplained(beat: Beat, date: Evening) -> Bool {
  beat.their_gesture() is some(gesture)
    and gesture != date.companion.habit.gesture
    and says(gesture, beat.scene) != :little
}
