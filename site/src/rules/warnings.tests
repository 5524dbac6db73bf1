import ./companion { Companion }
import ./evening { Evening }
import ./helpers { after_keys, fresh_evening, play_keys, random_keys, staged }
import ./mind { Feeling, Manner }

fn marked(date: Evening) -> List<Gesture> {
  seen = sight.of(date)
  Gesture.all.filter(gesture => is_marked(seen, gesture))
}

fn draws_away_from(date: Evening, gesture: Gesture) -> Bool {
  var tried = date
  tried.act(gesture)
  tried.now.move?.reaction == some(:drew_away)
}

test "nothing is marked in a dull first shot or a fright, and all that you can do is in silence" {
  expect marked(after_keys(2, "")) == [] and marked(after_keys(2, "...")) == []
  expect marked(after_keys(2, "....")) == [:glance, :popcorn, :lean, :rest]
}

test "nothing is marked while they're away" {
  date = after_keys(2, "....3")
  expect date.is_away() and marked(date) == []
}

test "the gesture that they've just made isn't marked" {
  date = after_keys(2, "........")
  expect date.now.their_gesture() == some(:popcorn) and marked(date) == [:glance, :lean, :rest]
}

test "a gesture is marked only if you have the nerve for it" {
  expect marked(after_keys(2, "4")) == [:linger, :offer]
  var blind = evening.for_blind_ticket(9)
  play_keys(edit blind, "4")
  expect blind.obstacle(:linger) == some(:not_enough_nerve) and marked(blind) == []
}

// Five excused leans make them 15 sure, and each hint here adds 6 or 9.
test "hints are marked once a friend would mind them, whoever is really beside you" {
  var date = staged(
    each(Feeling.friendly, :curious, :smitten),
    List<gestures.Scene>.filled(5, :fright) + List<gestures.Scene>.filled(9, :dull),
    manner: each(Manner.straightforward, :affectionate, :guarded),
  )

  play_keys(edit date, "333333.")
  expect date.now.sureness == 24 and marked(date) == []
  play_keys(edit date, "1..")
  expect date.now.sureness == 30 and marked(date) == [:glance, :lean, :rest]
  expect draws_away_from(date, :glance) == (date.companion.arrived == :friendly)

  // Sitting back takes 2 off, which is enough.
  play_keys(edit date, "26")
  expect date.now.sureness == 28 and marked(date) == []
}

test "giving them room doesn't count as sitting back" {
  var date = staged(:friendly, List<gestures.Scene>.filled(12, :silence) + [:dull])
  play_keys(edit date, "3..3666.....")
  expect date.now.sureness == 30 and draws_away_from(date, :glance)
  expect marked(date) == [:glance, :lean, :rest]
}

test "nothing is marked while you hold hands, even in silence" {
  date = after_keys(2, "1144.334.31234345..")
  expect date.is_holding_hands() and date.now.scene == :silence
  expect date.obstacle(:linger) is none and marked(date) == []
}

test "in any shot, all that would make them draw away is marked" {
  ticket = each(1..=150)
  var date = fresh_evening(ticket, each(false, true))
  for key in random_keys(ticket, 10).chars {
    warned = marked(date)
    expect Gesture.all.all(gesture => warned.has(gesture) or not draws_away_from(date, gesture))
    play_keys(edit date, "{key}")
  }
}

test "beside someone who's only ever been a friend, every mark is deserved" {
  ticket = each(1..=100)
  usual = evening.for_ticket(ticket)
  var date = Evening(usual.film, Companion { ..usual.companion, arrived: :friendly })
  for key in random_keys(ticket, 11).chars {
    if date.feeling() != :friendly { return }
    expect marked(date) == Gesture.all.filter(gesture => draws_away_from(date, gesture))
    play_keys(edit date, "{key}")
  }
}
