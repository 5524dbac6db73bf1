import ./companion { Companion }
import ./evening { Evening }
import ./helpers { after_keys, fresh_evening, play_keys, random_keys, staged }
import ./mind { Feeling, Manner }

fn warned_of(date: Evening) -> List<Gesture> {
  seen = sight.of(date)
  Gesture.all.filter(gesture => applies(seen, gesture))
}

fn draws_away_from(date: Evening, gesture: Gesture) -> Bool {
  var tried = date
  tried.act(gesture)
  tried.now.move?.reaction == some(:drew_away)
}

test "a dull first shot and a fright have no warnings, and in silence all that you can do has one" {
  expect warned_of(after_keys(2, "")) == [] and warned_of(after_keys(2, "...")) == []
  expect warned_of(after_keys(2, "....")) == [:glance, :popcorn, :lean, :rest]
}

test "there's no warning while they're away" {
  date = after_keys(2, "....3")
  expect date.is_away() and warned_of(date) == []
}

test "the gesture that they've just made has no warning" {
  date = after_keys(2, "........")
  expect date.now.their_gesture() == some(:popcorn) and warned_of(date) == [:glance, :lean, :rest]
}

test "a gesture has a warning only if you have the nerve for it" {
  expect warned_of(after_keys(2, "4")) == [:linger, :offer]
  var blind = evening.for_blind_ticket(9)
  play_keys(edit blind, "4")
  expect blind.obstacle(:linger) == some(:not_enough_nerve) and warned_of(blind) == []
}

// Five excused leans make them 15 sure, and each hint here adds 6 or 9.
test "hints have a warning once a friend would mind them, whoever is really beside you" {
  var date = staged(
    each(Feeling.friendly, :curious, :smitten),
    List<gestures.Scene>.filled(5, :fright) + List<gestures.Scene>.filled(9, :dull),
    manner: each(Manner.straightforward, :affectionate, :guarded),
  )

  play_keys(edit date, "333333.")
  expect date.now.sureness == 24 and warned_of(date) == []
  play_keys(edit date, "1..")
  expect date.now.sureness == 30 and warned_of(date) == [:glance, :lean, :rest]
  expect draws_away_from(date, :glance) == (date.companion.arrived == :friendly)

  // Sitting back takes 2 off, which is enough.
  play_keys(edit date, "26")
  expect date.now.sureness == 28 and warned_of(date) == []
}

test "giving them room doesn't count as sitting back" {
  var date = staged(:friendly, List<gestures.Scene>.filled(12, :silence) + [:dull])
  play_keys(edit date, "3..3666.....")
  expect date.now.sureness == 30 and draws_away_from(date, :glance)
  expect warned_of(date) == [:glance, :lean, :rest]
}

test "there's no warning while you hold hands, even in silence" {
  date = after_keys(2, "1144.334.31234345..")
  expect date.is_holding_hands() and date.now.scene == :silence
  expect date.obstacle(:linger) is none and warned_of(date) == []
}

test "in any shot, all that would make them draw away has a warning" {
  ticket = each(1..=150)
  var date = fresh_evening(ticket, each(false, true))
  for key in random_keys(ticket, 10).chars {
    warned = warned_of(date)
    expect Gesture.all.all(gesture => warned.has(gesture) or not draws_away_from(date, gesture))
    play_keys(edit date, "{key}")
  }
}

test "beside someone who's only ever been a friend, every warning is deserved" {
  ticket = each(1..=100)
  usual = evening.for_ticket(ticket)
  var date = Evening(usual.film, Companion { ..usual.companion, arrived: :friendly })
  for key in random_keys(ticket, 11).chars {
    if date.feeling() != :friendly { return }
    expect warned_of(date) == Gesture.all.filter(gesture => draws_away_from(date, gesture))
    play_keys(edit date, "{key}")
  }
}
