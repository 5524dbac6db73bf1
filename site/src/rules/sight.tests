import ./companion { Companion }
import ./helpers { play, staged }
import ./mind { Feeling, Manner }

fn in_a_fright(arrived: Feeling) -> Evening {
  var date = staged(arrived, [:romance, :fright], whims: [2])
  play(edit date, [none])
  date.act(:lean)
  date
}

test "a friend who jumps and an admirer who pretends to look just the same" {
  (friend, admirer) = (in_a_fright(:friendly), in_a_fright(:smitten))
  expect friend.now.signal != admirer.now.signal
  expect of(friend).now.their_gesture == some(:lean)
  expect of(friend) == of(admirer)
}

test "on a blind date, neither a habit nor a manner shows until they act on it" {
  usual = evening.for_ticket(2)
  guest = Companion {
    ..usual.companion,
    arrived: each(Feeling.friendly, :curious, :smitten),
    habit: each(Habit.hungry, :lopsided, :sprawling, :anxious_host),
    manner: each(Manner.straightforward, :affectionate, :guarded),
  }

  seen = of(Evening(usual.film, guest, is_blind: true))
  expect seen.habit is none and seen == of(Evening(usual.film, usual.companion, is_blind: true))
}
