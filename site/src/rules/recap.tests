import ./gestures { Gesture }
import ./helpers { played_out }

test "in a whole evening, whatever is unexplained was meant" (ticket: Int, moves: List<Gesture?>) {
  date = played_out(ticket, moves)
  expect date.beats()
    .all(beat => not is_unexplained(beat, date) or beat.signal?.is_meant == some(true))
}
