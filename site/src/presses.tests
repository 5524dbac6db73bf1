// A press belongs to the shot that was on the screen when it began.
import test_tabs { BrowserTab, css, open_blank_tab, wait }
import ./visitor { play, warn_me }

with test_tabs

type Device = mouse | finger | space

// Ticket 2's fourth shot is a fright, and its fifth is a silence. The clock is running.
fn in_the_fright(device: Device = :mouse) -> BrowserTab {
  tab = open_blank_tab()
  if device == :finger { tab.add_touch_screen() }
  tab.visit("/?ticket=2")
  tab.set_frame_rate(20)
  for label in ["Turn the sound off", warn_me, "Dim the lights"] { tab.click(label) }
  play(tab, "...")
  tab
}

fn press_down(tab: BrowserTab, device: Device, button: Str) {
  match device {
    :mouse => {
      tab.hover(button)
      tab.pointer_down()
    }
    :finger => tab.finger_down(button, 20.0, 20.0)
    :space => {
      tab.focus(button)
      tab.key_down("space")
    }
  }
}

fn let_go(tab: BrowserTab, device: Device) {
  match device {
    :mouse => tab.pointer_up()
    :finger => tab.finger_up()
    :space => tab.key_up("space")
  }
}

fn expect_an_untouched_silence(tab: BrowserTab) {
  expect tab.texts(css(".reel small, .scene")) == ["Shot 5 of 20", "Silence"]
  expect tab.stored(:local, "evening")
    == `{"ticket":2,"diary":{"shots":[null,null,null,null]},"is_blind":false}`
  expect tab.count(css(".them .posture-away")) == 0 and tab.count(css(".hearts .full")) == 4
}

test "a button that's pressed as the fright ends does nothing in the silence" {
  set_time_limit(120s)
  device = Device.all[each(0..3)]
  tab = in_the_fright(device)
  wait(7.9s)
  expect tab.is_visible("Shot 4 of 20")
  press_down(tab, device, each("Lean closer", "Just watch"))
  wait(each(200ms, 2s))
  let_go(tab, device)
  expect_an_untouched_silence(tab)
}

test "a key does nothing just after the clock's cut, and works a second into the shot" {
  tab = in_the_fright()
  wait(8.2s)
  tab.press(each("3", "right"))
  expect_an_untouched_silence(tab)
  wait(800ms)
  tab.press("3")
  expect tab.texts(css(".made.marked strong, .outcome")) == ["Indy draws away.", "Lean closer"]
}

test "there's no wait when you move on yourself" {
  tab = in_the_fright()
  tab.press("right")
  tab.press("3")
  expect tab.is_visible("Shot 5 of 20") and tab.is_visible("Indy draws away.")
}

test "pausing and the help work just after the clock's cut" {
  tab = in_the_fright()
  wait(8.2s)
  if each(false, true) { tab.press("p") } else { tab.click("Pause") }
  expect tab.is_visible("Shot 5 of 20") and tab.is_visible("The film waits for you")
  tab.click("How to play")
  expect tab.count(css("dialog[open]")) == 1
}
