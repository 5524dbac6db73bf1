// Page tests of single rows of the walk home.
import test_tabs { BrowserTab, css }
import ./visitor { begin, play, say }
import ./words/keywords { cooled_words, has_any }

with test_tabs

// Sits out any shots that are left after the keys, and says goodnight.
fn walk_home(ticket: Int, keys: Str) -> BrowserTab {
  tab = begin(ticket)
  play(tab, keys.pad_end(20, '.'))
  say(tab, "Just say goodnight")
  tab
}

fn in_row(tab: BrowserTab, row: Int, part: Str) -> Text {
  tab.texts(css(".thoughts li:nth-child({row}) {part}")).join(" | ")
}

test "someone who came hoping, and is only a friend by now, thinks of having cooled" {
  (ticket, keys, row, arrival) = each(
    (1, "44..4....42......4..", 18, "Jun arrived smitten"),
    (221, "13.4...2", 8, "Noor arrived curious"),
    (15, "165144246153.3.63642", 12, "Wren arrived curious"),
  )

  tab = walk_home(ticket, keys)
  expect tab.has_text(css(".feelings h3"), arrival)
  expect has_any(in_row(tab, row, ".theirs p"), cooled_words)
}

test "someone who came as a friend says nothing of having cooled" {
  tab = walk_home(4, "...3")
  expect in_row(tab, 4, ".answer") == "Drew away"
  expect not has_any(in_row(tab, 4, ".theirs p"), cooled_words)
}
