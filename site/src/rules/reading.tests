import ./helpers { with_manner }
import ./mind { Manner }

// The shots that the corner recalls, counting from 1, each with their gesture and the truth of it.
fn recalled(ticket: Int, manner: Manner, keys: Str) -> List<(Int, Gesture, Motive)> {
  mark(Reading {}, with_manner(ticket, manner, keys)).gestures
    .map(it => (it.question.at + 1, it.question.gesture, it.truth))
}

test "the corner recalls their first three gestures that the film didn't fully excuse" {
  expect recalled(2, :guarded, "") == [(9, :popcorn, :habit), (19, :popcorn, :habit)]
  expect recalled(2, :straightforward, "").map(it => (it.0, it.2))
    == [(2, :meant), (3, :meant), (6, :meant)]
  expect recalled(2, :guarded, "1144.33..31234.4")
    == [(9, :popcorn, :habit), (17, :lean, :meant), (19, :popcorn, :habit)]
  expect recalled(20, :guarded, "") == []
}

test "returning your gesture isn't one of their own" {
  expect recalled(4, :affectionate, "11...1.1.1.1")
    == [(11, :lean, :habit), (12, :lean, :habit), (18, :lean, :habit)]
}

fn score(ticket: Int, keys: Str, feeling: Feeling, motives: List<Motive?>) -> (Int, Int, Bool) {
  marks = mark(Reading { feeling, motives }, with_manner(ticket, :guarded, keys))
  (marks.right(), marks.asked(), marks.is_flawless())
}

test score {
  2, "1144.33..31234.4", :curious, [:habit, :meant, :meant] => (2, 4, false)
  2, "1144.33..31234.4", :smitten, [:habit, :meant, :habit] => (4, 4, true)
  2, "1144.33..31234.4", :curious, [:habit, :meant, :habit] => (3, 4, false)
  2, "1144.33..31234.4", :smitten, [:habit, :habit, :habit] => (3, 4, false)
  20, "", :curious, [none, none, none]                      => (1, 1, true)
  20, "", :smitten, [none, none, none]                      => (0, 1, false)
}

test "it's how they feel now that counts, and not how they arrived" {
  date = with_manner(2, :guarded, "1...36.3.3")
  expect date.companion.arrived == :smitten and mark(Reading {}, date).truth == :curious
}

fn is_enough_for_two_gestures(feeling: Feeling?, motives: List<Motive?>) -> Bool {
  Reading { feeling, motives }.is_complete(sight.of(with_manner(2, :guarded, "")))
}

test is_enough_for_two_gestures {
  :friendly, [:meant, :habit, none] => true
  none, [:meant, :habit, none]      => false
  :friendly, [:meant, none, none]   => false
  :friendly, [none, :habit, :habit] => false
}
