// The figures that are shown after the film.
import ./beat { Beat }
import ./companion { Habit }
import ./evening { Evening }
import ./gestures { says }
import ./mind
import ./sight { Glimpse, Sight }

// What you could have counted from your seat. A gesture is `unexplained` if neither the film nor
// their habit covers it.
pub data Evidence { gestures: Int, unexplained: Int, returned: Int, drew_away: Int }

pub fn evidence(seen: Sight, habit: Habit) -> Evidence {
  shots = seen.glimpses()
  Evidence {
    gestures: shots.count(shot => shot.their_gesture is not none),
    unexplained: shots.count(shot => is_unexplained(shot, habit)),
    returned: shots.count(shot => shot.move?.reaction is some(:returned | :took_hand)),
    drew_away: shots.count(shot => shot.move?.reaction == some(:drew_away)),
  }
}

fn is_unexplained(shot: Glimpse, habit: Habit) -> Bool {
  shot.their_gesture is some(gesture)
    and gesture != habit.gesture
    and says(gesture, shot.scene) != :little
}

// Their warmth before the film, and then after each shot.
pub fn warmth_trail(date: Evening) -> List<Int> {
  claim result.size == date.past.size + 2
  claim result[0] == date.companion.arrived.starting_warmth and result.last() == some(date.warmth())

  // The line moves by each shot's event, and is flat wherever there was none.
  claim every at, beat in date.beats() { result[at + 1] - result[at] == (beat.event?.shift else 0) }

  beats = date.beats()
  start = date.companion.arrived.starting_warmth
  List.filled_by(beats.size + 1, shots => start + beats[..shots].sum(beat => beat.shift()))
}

// How sure they were of you before the film, and then after each shot.
pub fn sureness_trail(date: Evening) -> List<Int> {
  claim result.size == date.past.size + 2 and result[0] == 0
  claim every at, beat in date.beats() { result[at + 1] == beat.sureness }
  claim result.last() == some(Int(date.now.sureness))

  [0] + date.beats().map(beat => Int(beat.sureness))
}

pub table GuardChange | story: Str {
  came_down           | "Their guard came down"
  went_up             | "Their guard went back up"
}

// What became of their guard in each shot.
pub fn guard_changes(date: Evening) -> List<GuardChange?> {
  claim result.size == date.past.size + 1
  claim every at, change in result {
    was_up = evening.is_guarded_after(date.beats()[..at], date.companion.manner)
    is_up = evening.is_guarded_after(date.beats()[..at + 1], date.companion.manner)
    (change == some(:came_down)) == (was_up and not is_up)
      and (change == some(:went_up)) == (is_up and not was_up)
  }

  trail = date.beats().map(beat => beat.is_guard_up) + [date.is_guard_up()]
  List.filled_by(trail.size - 1, at => guard_change(trail[at], trail[at + 1]))
}

table guard_change(was_up: Bool, is_up: Bool) -> GuardChange? {
  true  | false => :came_down
  false | true  => :went_up
  _     | _     => none
}

// What they ended up believing, in words that go before "that you liked them".
pub table Verdict | words: Str {
  no_idea         | "had no idea"
  doubtful        | "was left doubting"
  wondering       | "half suspected"
  sure            | "was sure"
}

pub fn verdict(date: Evening) -> Verdict {
  claim (result == :sure) == (date.now.sureness >= mind.sure)
  claim (result == :wondering) == (mind.wondering <= date.now.sureness < mind.sure)

  // It never denies what the chart or their own thoughts show.
  claim (result == :no_idea) == every beat in date.beats() {
    beat.sureness < mind.wondering
      and beat.move?.reaction is none | some(:excused | :let_go | :relieved)
  }

  if date.now.sureness >= mind.sure { return :sure }
  if date.now.sureness >= mind.wondering { return :wondering }
  if date.beats().any(had_an_inkling) { :doubtful } else { :no_idea }
}

fn had_an_inkling(beat: Beat) -> Bool {
  beat.sureness >= mind.wondering
    or beat.move?.reaction is some(:noticed | :returned | :took_hand | :drew_away)
}
