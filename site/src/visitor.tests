// Steps that the page tests share.
import test_tabs { BrowserTab, css, open_blank_tab, wait }

// A width and a height, in pixels.
pub type Screen = (Int, Int)

// What the page is opened on. Tabs share their storage only if they're in the same `browser`.
pub data Device { browser: Text = "tab", screen: Screen? = none, has_touch: Bool = false }

// Opens a ticket's lobby. These are the tickets that the tests use most:
// - Ticket 2 is Indy, who is hungry and smitten. Its film begins with a dull stretch, a joke,
//   suspense, a fright and silence.
// - Blind ticket 2 is Noor, who is smitten and affectionate, and has to lean to see.
// - Ticket 4 is Jules, who is only a friend. Its film begins with a dull stretch, suspense, a
//   fright, silence and a joke.
pub fn arrive(ticket: Int, is_blind: Bool = false, device: Device = Device {}) -> BrowserTab {
  tab = open_blank_tab(browser: device.browser)
  if device.has_touch { tab.add_touch_screen() }
  if device.screen is some((width, height)) {
    tab.resize(width, height)

    // With nothing animated, each picture can be measured as soon as it's drawn.
    tab.set_reduced_motion(true)
  }

  tab.visit(if is_blind { "/?ticket={ticket}&blind=1" } else { "/?ticket={ticket}" })

  // Sound needs a real browser, which is much slower than the simulated one.
  tab.click("Turn the sound off")
  tab
}

pub const warn_me = "Warn me before I go too far"

// Opens a ticket's lobby, and starts its film.
pub fn begin(
  ticket: Int,
  is_blind: Bool = false,
  is_warned: Bool = false,
  device: Device = Device {},
) -> BrowserTab {
  tab = arrive(ticket, is_blind: is_blind, device: device)
  if is_warned { tab.click(warn_me) }
  tab.click("Dim the lights")
  tab
}

// Such as "Shot 4 of 20".
pub fn shot(tab: BrowserTab) -> Text { tab.texts(css(".reel small")).join("") }

pub fn companion_shown(tab: BrowserTab) -> Text { tab.texts(css(".name.them")).join("") }

// The labels of the buttons that carry a warning.
pub fn warned_of(tab: BrowserTab) -> List<Text> { tab.texts(css(".choice:has(.caution) strong")) }

pub fn watch(tab: BrowserTab, shots: Int) {
  for _ in 0..shots { tab.click(css("#next")) }
}

// Presses one gesture's key in each shot, or sits it out for a dot.
pub fn play(tab: BrowserTab, keys: Str) {
  for key in keys.chars {
    if key != '.' { tab.press("{key}") }
    tab.press("right")
  }
}

// Answers the corner's questions from the first on: a feeling's name, and then "meant" or "habit".
pub fn answer(tab: BrowserTab, answers: [Str]) {
  for at, name in answers {
    tab.click(css("fieldset:nth-child({at + 1}) input[value={name}]"))
  }
}

// Says your piece outside, once the buttons are ready.
pub fn say(tab: BrowserTab, parting: Str) {
  wait(1.1s)
  tab.click(parting)
}

// Plays a ticket's film, sits out any shots that are left after the keys, and says your piece.
pub fn walk_home(ticket: Int, keys: Str, parting: Str = "Just say goodnight") -> BrowserTab {
  tab = begin(ticket)
  play(tab, keys.pad_end(20, '.'))
  say(tab, parting)
  tab
}

// The texts of these parts of a row of the monologues, with a bar between each and the next.
pub fn in_row(tab: BrowserTab, row: Int, part: Str) -> Text {
  tab.texts(css(".thoughts li:nth-child({row}) {part}")).join(" | ")
}

// The heights of a chart's line, from before the film to its last shot.
pub fn heights(tab: BrowserTab, chart: Str) -> List<Text> {
  path = tab.attribute(css("{chart} .line"), "d") else ""
  path.split('V').list()[1..].map(step => Text(step.cut('h').0))
}

// How sure they were before and after a row's shot, from a chart where 100 is at 6 and 0 is at 126.
pub fn sureness_around(tab: BrowserTab, row: Int) -> List<Int> {
  scale = List.filled_by(101, sureness => (126.0 - 1.2 * F64(sureness)).to_fixed(1))
  heights(tab, ".sureness")[row - 1..row + 1]
    .map(height => scale.find(height) else panic("the line is off the scale"))
}

pub const sitting_still = "...................."

// With ticket 2, these keys draw Indy out, and miss the hand that they offer in shot 17.
pub const near_miss = "1144.334.31234344453"

// These take it.
pub const hand_taken = "1144.334.31234345..3"

// With ticket 4, these overstep in shot 4, give Jules room, and then sit still.
pub const overstep = "..336..............."

// With either ticket, these make them draw away in the last shot.
pub const last_straw = "...................3"

// Blind ticket 9 is Jun, who is smitten and guarded. These keys bring their guard down in shot 14,
// and let it go back up in shot 19.
pub const guard_down_and_up = "121.14...2...13....."
