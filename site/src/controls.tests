// Only a gesture or a change of shot may change the evening. These tests try everything else.
import test_tabs { BrowserTab, css, wait }
import ./visitor { begin, play }

with test_tabs

// All that you can see of the evening.
fn evening_shown(tab: BrowserTab) -> (List<Text>, List<Text?>) {
  (
    tab.texts(css(".reel, .scene, .caption, .choices")),
    [".you .body", ".them .body"].map(who => tab.attribute(css(who), "class")),
  )
}

fn close_any_dialog(tab: BrowserTab) {
  if tab.count(css("dialog[open]")) > 0 { tab.press("escape") }
}

// The buttons are found on the page, so that one which is added later gets pressed too.
fn press_everything_else(tab: BrowserTab) {
  before = evening_shown(tab)
  tools = tab.count(css(".tools > button"))
  expect tab.count(css("button, input, select, a[href]")) == tools + 7
  for place in 1..=tools {
    for _ in 0..2 {
      tab.click(css(".tools > button:nth-of-type({place})"))
      close_any_dialog(tab)
      expect evening_shown(tab) == before
    }
  }

  for key in ["p", "p", "left", "up", "down", "escape", "backspace", "0", "7"] {
    tab.press(key)
    expect evening_shown(tab) == before
  }

  tab.hide()
  wait(1m)
  tab.show()
  expect evening_shown(tab) == before
  tab.reload()
  expect evening_shown(tab) == before
}

test "no other control changes the evening, or brings Jules back before shot 7" {
  set_time_limit(120s)
  tab = begin(4)
  play(tab, "...")
  tab.press("3")
  for _ in 4..7 {
    press_everything_else(tab)
    expect tab.count(css(".them .posture-away")) == 1
    tab.press("right")
  }

  expect tab.is_visible("Shot 7 of 20") and tab.has_text(css(".opening"), "Jules settles back")
}
