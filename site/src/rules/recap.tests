import ./gestures { Gesture }
import ./helpers { played_out }
import ./sight

test "in a whole evening, whatever is unexplained was meant" (ticket: Int, moves: List<Gesture?>) {
  date = played_out(ticket, moves)
  beats = date.beats()
  for at, shot in sight.of(date).glimpses() {
    expect not is_unexplained(shot, date.companion.habit)
      or beats[at].signal?.is_meant == some(true)
  }
}
