// A walk home seldom repeats a line.
import random
import ../rules/evening { Evening }
import ../rules/gestures { Scene }
import ../rules/helpers { after_keys, fresh_evening, play, staged }
import ../rules/players { Style, play_in_style }
import ./monologues

// How many lines of a walk home have been thought already, by either of you.
fn repeats(date: Evening) -> Int {
  lines = monologues.of(date).flat_map(exchange => exchange.yours + exchange.theirs)
  lines.size - Set.of(lines).size
}

test "a thought isn't repeated while there's another to have" {
  var date = staged(:smitten, List.filled(4, Scene.silence))
  play(edit date, [none, none, none, none])
  expect Set.of(monologues.of(date).map(exchange => exchange.yours)).size == 4
  expect Set.of(monologues.of(date).map(exchange => exchange.theirs)).size == 4
}

test "an evening with a gesture in nearly every shot repeats no line" {
  expect repeats(after_keys(2, "1144.334.31234345..3")) == 0
}

// The rule asks for fewer than two, so this leaves room for styles that aren't here.
test "in each style of play, and on either kind of date, an evening averages less than one repeat" {
  set_time_limit(120s)
  (style, is_blind) = (Style.all[each(0..6)], each(false, true))
  var rng = random.new(1)
  var total = 0
  for ticket in 1..=100 {
    total += repeats(play_in_style(fresh_evening(ticket, is_blind), style, edit rng))
  }

  expect total < 100
}
