import ../rules/gestures { Gesture, Scene }
import ../rules/helpers { play, played_out, staged }
import ../rules/mind { Feeling }

fn through_a_fright(arrived: Feeling) -> Exchange {
  var date = staged(arrived, [:dull, :fright], whims: [2])
  play(edit date, [none, none])
  of(date)[1]
}

test "the same jump looks the same to you, and only their side tells you why" {
  (friend, admirer) = (through_a_fright(:friendly), through_a_fright(:smitten))
  expect friend.yours == admirer.yours
  expect their_thoughts.by_reflex(:fright).has(friend.theirs)
  expect their_thoughts.meaning_it(:lean, :little).any(line => admirer.theirs.starts_with(line))
}

test "a thought isn't repeated while there's another to have" {
  var date = staged(:smitten, List.filled(4, Scene.silence))
  play(edit date, [none, none, none, none])
  expect Set.of(of(date).map(exchange => exchange.yours)).size == 4
  expect Set.of(of(date).map(exchange => exchange.theirs)).size == 4
}

test "both of you think something in every shot" (ticket: Int, moves: List<Gesture?>) {
  date = played_out(ticket, moves)
  exchanges = of(date)
  expect exchanges.map(exchange => exchange.shot) == date.film.shots
  expect exchanges.all(exchange => not exchange.yours.is_blank() and not exchange.theirs.is_blank())
}
