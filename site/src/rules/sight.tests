import ./helpers { play, staged }
import ./mind { Feeling }

fn in_a_fright(arrived: Feeling) -> Evening {
  var date = staged(arrived, [:romance, :fright], whims: [2])
  play(edit date, [none])
  date.act(:lean)
  date
}

test "a friend who jumps and an admirer who pretends to look just the same" {
  (friend, admirer) = (in_a_fright(:friendly), in_a_fright(:smitten))
  expect friend.now.signal != admirer.now.signal
  expect of(friend).now.their_gesture == some(:lean)
  expect of(friend) == of(admirer)
}
