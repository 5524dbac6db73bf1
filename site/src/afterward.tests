// Page tests for everything after the credits.
import test_tabs { css }
import ./visitor { begin, hand_taken, near_miss, overstep, play }

with test_tabs

test "outside, you're reminded of what you saw" {
  tab = begin(2)
  play(tab, near_miss)
  expect tab.texts(css(".evidence")) == [
    "Indy made 16 gestures, 9 of which neither the film nor habit explains. They returned 11 of yours, and never drew away.",
  ]
  tab.click("Just say goodnight")
  expect tab.is_visible("They Ask First") and tab.count(css(".spacing-close")) == 1
}

test "a hand that you take in the film is still held on the way home" {
  tab = begin(2)
  play(tab, hand_taken)
  expect tab.count(css(".spacing-hand_in_hand")) == 1
  tab.click("Ask for a second date")
  expect tab.is_visible("The Long Way Home") and tab.count(css(".spacing-hand_in_hand")) == 1
}

test "a friend says no kindly" {
  tab = begin(4)
  play(tab, overstep)
  expect tab.texts(css(".evidence")) == [
    "Jules made 7 gestures, 0 of which neither the film nor habit explains. They returned 0 of yours, and drew away once.",
  ]
  tab.click("Ask for a second date")
  expect tab.is_visible("A Kind No")
}

test "someone who draws away in the last shot stays away outside" {
  tab = begin(2)
  play(tab, "...................3")
  expect tab.count(css(".spacing-apart")) == 1
  tab.click("Ask for a second date")
  expect tab.is_visible("Room to Breathe") and tab.count(css(".spacing-apart")) == 1
}

test "keys pressed after the credits say nothing for you" {
  tab = begin(2)
  play(tab, near_miss + "123")
  tab.press("enter")
  expect tab.is_visible("The film is over, and so are your excuses.")
}
