// Page tests for the clock.
import test_tabs { BrowserTab, css, role, wait }
import ./visitor { arrive, begin }

with test_tabs

fn scene(tab: BrowserTab) -> List<Text> { tab.texts(css(".scene")) }

test "the first shot waits, and the rest last eight seconds each" {
  tab = begin(2)
  tab.set_frame_rate(10)
  wait(30s)
  expect scene(tab) == ["A dull stretch"] and tab.is_visible("The clock starts with the next shot")
  tab.click("Just watch")
  wait(7.5s)
  expect scene(tab) == ["A joke"]
  wait(1s)
  expect scene(tab) == ["Suspense"] and tab.is_visible("Shot 3 of 20")
  expect tab.count(css(".reel .seen")) == 3 and tab.count(css(".reel .seen.tone-joke")) == 1
}

test "the bar under the screen runs down with the shot" {
  tab = begin(2)
  tab.set_frame_rate(10)
  tab.click("Just watch")
  wait(6s)
  style = tab.attribute(css(".timer"), "style") else ""
  share = style.words().list()[1].to_float() else 1.0
  expect 0.22 < share < 0.28
}

test "a gesture at the last moment leaves time to see how it was taken" {
  tab = begin(2)
  tab.set_frame_rate(10)
  tab.click("Just watch")
  wait(7.5s)
  tab.click("Steal a glance")
  wait(3s)
  expect scene(tab) == ["A joke"]

  // A second try does nothing, and buys no more time.
  tab.press("1")
  wait(1s)
  expect scene(tab) == ["Suspense"]
}

test "a paused film waits, and can still be played" {
  tab = arrive(2)
  tab.set_frame_rate(10)
  tab.click("The film waits for me")
  tab.click("Dim the lights")
  tab.click("Just watch")
  wait(30s)
  tab.click("Steal a glance")
  expect scene(tab) == ["A joke"] and tab.count(css(".you .looking")) == 1
  tab.click("Let the film roll")
  wait(9s)
  expect scene(tab) == ["Suspense"]
}

test "the film waits while you read the help, or look at another tab" {
  tab = begin(2)
  tab.set_frame_rate(10)
  tab.click("Just watch")
  tab.click("How to play")
  expect tab.has_text(role(:dialog), "A chase: covers popcorn, the armrest")
  tab.press("3")
  wait(30s)
  tab.press("escape")
  tab.hide()
  wait(30s)
  tab.show()
  wait(1s)
  expect scene(tab) == ["A joke"] and tab.count(css(".made")) == 0
}
