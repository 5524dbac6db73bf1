fn mind(feeling: Feeling, sureness: Sureness) -> Mind { Mind { feeling, sureness } }

test "a lean is put down to a fright, but not to silence" {
  expect mind(:smitten, 42).react(:lean, :fright, none) == :excused
  expect mind(:smitten, 42).react(:lean, :silence, none) == :returned
  expect weigh(0, :lean, :fright) == 3 and weigh(0, :lean, :silence) == 15
}

test "even someone who's smitten draws away from too much, too soon" {
  expect mind(:smitten, 65).react(:linger, :silence, none) == :drew_away
  expect mind(:smitten, 66).react(:linger, :silence, none) == :noticed
  expect mind(:smitten, 72).react(:linger, :silence, none) == :returned
}

// How sure they have to be to take this gesture in silence without drawing away.
fn takes_from(feeling: Feeling, gesture: Gesture) -> Int? {
  List
    .filled_by(101, sureness => mind(feeling, sureness).react(gesture, :silence, none))
    .find_where(reaction => reaction != :drew_away)
}

test takes_from {
  :smitten, :glance  => 6
  :smitten, :lean    => 36
  :smitten, :linger  => 66
  :curious, :glance  => 9
  :curious, :lean    => 54
  :curious, :linger  => 99
  :curious, :offer   => none
  :friendly, :glance => none
}

test "someone who has had to draw away takes longer to be at ease" {
  wary = Mind { feeling: :smitten, sureness: 72, upsets: 1 }
  expect wary.react(:linger, :silence, none) == :drew_away
}

test "a friend puts up with hints until they see what you mean" {
  expect mind(:friendly, 29).react(:lean, :dull, none) == :noticed
  expect mind(:friendly, 30).react(:lean, :dull, none) == :drew_away
  expect mind(:friendly, 30).react(:lean, :dull, :lean) == :noticed
}

test "only someone who's smitten and sure takes an open hand" {
  expect mind(:smitten, 60).react(:offer, :silence, none) == :took_hand
  expect mind(:smitten, 59).react(:offer, :romance, none) == :noticed
  expect mind(:curious, 100).react(:offer, :romance, none) == :noticed
  expect mind(:smitten, 100).react(:offer, :fright, none) == :excused
}

test "excused gestures add up to no more than wondering, and sitting back is weighed too" {
  expect weigh(14, :lean, :fright) == 15 and weigh(40, :lean, :fright) == 40
  expect weigh(40, :sit_back, :fright) == 38 and weigh(40, :sit_back, :silence) == 30
}

test "they hide behind the film until they're surer of you" {
  choices: List<Gesture> = [:glance, :lean, :linger]
  expect mind(:smitten, 0).boldest(choices, :fright) == some(:linger)
  expect mind(:smitten, 0).boldest(choices, :silence) is none
  expect mind(:smitten, 24).boldest(choices, :silence) == some(:glance)
  expect mind(:smitten, 84).boldest(choices, :silence) == some(:linger)
}
