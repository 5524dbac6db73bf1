// Samples of what the two of you think.
import ../rules/gestures { Gesture, Scene }
import ../rules/helpers { play, played_out, staged, with_manner }
import ../rules/mind { Feeling }
import ./their_thoughts

fn through_a_fright(arrived: Feeling) -> Exchange {
  var date = staged(arrived, [:dull, :fright], whims: [2])
  play(edit date, [none, none])
  of(date)[1]
}

test "the same jump looks the same to you, and only their side tells you why" {
  (friend, admirer) = (through_a_fright(:friendly), through_a_fright(:smitten))
  expect friend.yours == admirer.yours
  expect their_thoughts.by_reflex(:fright).has(friend.theirs.join("\n"))
  expect their_thoughts.meaning_it(:lean, :little).has(admirer.theirs[0])
}

test "popcorn in a fright is put down to their hunger, since no fright makes anyone reach for it" {
  var date = staged(:friendly, [:dull, :fright], whims: [5])
  play(edit date, [none, none])
  expect date.now.their_gesture() == some(:popcorn)
  expect their_thoughts.by_habit(:hungry).has(of(date)[1].theirs[0])
}

test "both of you think something in every shot" (ticket: Int, moves: List<Gesture?>) {
  date = played_out(ticket, moves)
  exchanges = of(date)
  expect exchanges.map(exchange => exchange.shot) == date.film.shots
  expect not exchanges.any(
    exchange => exchange.yours.join("").is_blank() or exchange.theirs.join("").is_blank()
  )
}

// The claims say which list a line comes from. These tests say that the lists have the right words.
fn their_side(arrived: Feeling, scenes: List<Scene>, moves: List<Gesture?>) -> List<Text> {
  var date = staged(arrived, scenes)
  play(edit date, moves)
  of(date).map(exchange => exchange.theirs.last() else "")
}

fn idly(arrived: Feeling, scene: Scene) -> Text { their_side(arrived, [scene], [none])[0] }

test idly {
  :friendly, :silence => "It's nice, having someone to be quiet with."
  :curious, :silence  => "What are you thinking over there?"
  :smitten, :silence  => "If I move, you'll know everything."
  :friendly, :romance => "Ugh. Bring back the monster."
  :curious, :romance  => "Could that be us? Without the hat."
  :smitten, :romance  => "Don't look. Don't look. Don't look."
  :friendly, :chase   => "I bet the monster's just misunderstood."
  :curious, :chase    => "Is this a date? I ironed something."
  :smitten, :chase    => "I have no idea what this film is about."
}

fn in_answer(arrived: Feeling, gesture: Gesture, scene: Scene) -> Text {
  their_side(arrived, [scene], [gesture])[0]
}

test in_answer {
  :friendly, :lean, :fright   => "You fidget about as much as I do."
  :curious, :lean, :fright    => "Could be me. Could be the plot."
  :smitten, :lean, :fright    => "You'd have done that next to anyone, and I still went pink."
  :friendly, :lean, :romance  => "That was more than matey."
  :curious, :lean, :romance   => "Well, that's a piece of evidence."
  :smitten, :lean, :romance   => "That was on purpose! I've forgotten how to move."
  :curious, :glance, :romance => "I'll meet you halfway, and see how halfway feels."
  :smitten, :glance, :romance => "I've been wanting to do this since the trailers."
  :friendly, :lean, :silence  => "Please stop. I'd like to just watch."
  :curious, :lean, :silence   => "Too fast. I hadn't decided."
  :smitten, :lean, :silence   => "Too much, too soon. I like you, and I still need room."
}

test "a friend is glad when you sit back, and an admirer isn't" {
  expect their_side(:friendly, [:fright, :romance], [:lean, :sit_back])[1] == "Good. Elbow room."
  expect their_side(:smitten, [:fright, :romance], [:lean, :sit_back])[1]
    == "I suppose that's an answer."
}

test "their words follow their feelings as those change" {
  scenes: List<Scene> = [:romance, :silence, :silence, :silence, :romance]
  expect their_side(:smitten, scenes, [none, :lean, none, none, none]) == [
    "Don't look. Don't look. Don't look.",
    "Too much, too soon. I like you, and I still need room.",
    "Don't follow. I'll know if you follow.",
    "All right. Back to the middle.",
    "Could that be us? Without the hat.",
  ]
  expect their_side(:curious, scenes, [none, :lean, none, none, none])[2]
    == "Maybe we can be friends. It isn't what I'd hoped."
}

test "a friend who returns a hint is only being friendly" {
  exchanges = of(with_manner(4, :affectionate, "11...1.1.1.1"))
  for shot in [1, 2, 6, 8, 10] {
    expect their_thoughts.reacting(:returned, :friendly, :friendly)
      .has(exchanges[shot - 1].theirs.last() else "")
  }
}

test "someone who likes you is holding back while their guard is up, and only then" {
  lines = their_thoughts.not_answering(:smitten) + their_thoughts.holding_back(:smitten)
  exchanges = of(with_manner(2, :guarded, "1144.33..31234.4"))
  expect exchanges[0].theirs == ["I'm saving my answer until it's safe. It's a very big answer."]
  shots = List.filled_by(20, at => at + 1)
  expect shots.filter(shot => exchanges[shot - 1].theirs.any(line => lines.has(line)))
    == [1, 3, 5, 6, 8, 10, 13, 20]
}

test "a guarded friend has nothing to hold back" {
  var date = staged(:friendly, [:romance, :romance], manner: :guarded)
  play(edit date, [:lean, none])
  expect their_thoughts.reacting(:noticed, :friendly, :friendly).has(of(date)[0].theirs[0])
  expect their_thoughts.idling(:friendly, :friendly, :romance).has(of(date)[1].theirs[0])
}
