// Measures the pictures in a real browser, since a transform or a style could contradict the gap.
import test_tabs { BrowserTab, css }
import ./visitor { Device, begin, last_straw, overstep, play, say, watch }

with test_tabs

fn at_a_standstill(ticket: Int) -> BrowserTab {
  tab = begin(ticket, device: Device { screen: (1280, 800) })
  tab.press("p")
  tab
}

fn middle(tab: BrowserTab, selector: Str) -> F64 {
  box = tab.bounding_box(css(selector))
  box.x + box.width / 2.0
}

// How many pixels each face is from the middle of the picture. It's negative on the wrong side.
data Faces { yours: F64, theirs: F64 }

fn faces(tab: BrowserTab, picture: Str) -> Faces {
  face = ".head > ellipse:last-of-type"
  center = middle(tab, picture)
  Faces {
    yours: center - middle(tab, "{picture} .you {face}"),
    theirs: middle(tab, "{picture} .them {face}") - center,
  }
}

// A move smaller than this could go unnoticed.
const plainly = 15.0

test "in your seats, they're drawn nearer as they lean, and farther off for as long as they're away" {
  set_time_limit(120s)
  tab = at_a_standstill(4)
  upright = faces(tab, ".seats")
  watch(tab, 2)
  jumped = faces(tab, ".seats")
  expect 0.0 < jumped.theirs < upright.theirs - plainly and jumped.yours == upright.yours

  watch(tab, 1)
  tab.click("Lean closer")
  crowded = faces(tab, ".seats")
  expect crowded.theirs > upright.theirs + plainly and 0.0 < crowded.yours < upright.yours - plainly

  watch(tab, 1)
  expect faces(tab, ".seats") == crowded
  tab.click("Give them room")
  expect faces(tab, ".seats") == Faces { yours: upright.yours, theirs: crowded.theirs }
}

test "when your lean makes them draw away, you end up farther apart than you were" {
  set_time_limit(120s)
  tab = at_a_standstill(2)
  watch(tab, 4)
  before = faces(tab, ".seats")
  tab.click("Lean closer")
  after = faces(tab, ".seats")
  expect tab.texts(css(".outcome")) == ["Indy draws away."]
  expect after.yours + after.theirs > before.yours + before.theirs + plainly
}

test "outside, they're drawn as far off as you left them, and words don't bring them back" {
  set_time_limit(120s)
  tab = at_a_standstill(4)
  play(tab, overstep)
  polite = faces(tab, ".street")
  say(tab, "Offer to be friends")
  tab.click("Relive this one")
  tab.click("Dim the lights")
  play(tab, last_straw)
  apart = faces(tab, ".street")
  expect 0.0 < polite.theirs < apart.theirs - plainly and 0.0 < polite.yours < apart.yours - plainly
  say(tab, "Offer to be friends")
  expect faces(tab, ".street") == apart
}
