import ./gestures { Gesture, Scene }
import ./helpers { play_keys, played_out, staged, with_manner }
import ./sight

test "in a whole evening, whatever is unexplained was meant" (ticket: Int, moves: List<Gesture?>) {
  date = played_out(ticket, moves)
  beats = date.beats()
  for at, shot in sight.of(date).glimpses() {
    expect not is_unexplained(shot, date.companion.habit)
      or beats[at].signal?.is_meant == some(true)
  }
}

fn guard_moves(manner: mind.Manner, keys: Str) -> List<(Int, GuardChange)> {
  changes = guard_changes(with_manner(2, manner, keys))
  List.filled_by(20, at => changes[at].map(change => (at + 1, change))).filter_map(it => it)
}

test guard_moves {
  :guarded, "1144.33..31234.4"         => [(13, :came_down), (17, :went_up)]
  :guarded, "1144.33..31234.43"        => [(13, :came_down)]
  :guarded, "1...36.3.3"               => []
  :straightforward, "1144.33..31234.4" => []
}

test "drawing away puts a guard back up, even in the last shot" {
  var date = staged(:curious, List.filled(8, Scene.romance) + [:silence], manner: :guarded)
  play_keys(edit date, "33.3.3..3")
  expect date.is_over and date.is_away() and date.now.sureness == 51
  expect guard_changes(date)[5..] == [:came_down, none, none, :went_up]
}
