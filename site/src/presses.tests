// A press belongs to the shot that was on the screen when it began.
import json
import random
import test_tabs { BrowserTab, css, open_tab, wait }
import ./rules/diary { Diary }
import ./rules/evening { Evening }
import ./rules/helpers { gestures_by_key }
import ./visitor { Device, arrive, begin, play, shot }

with test_tabs

type Input = mouse | finger | space | enter | shortcut

// Ticket 2's fourth shot is a fright, and its fifth is a silence. The clock is running.
fn in_the_fright(input: Input = :mouse) -> BrowserTab {
  tab = begin(2, is_warned: true, device: Device { has_touch: input == :finger })
  tab.set_frame_rate(20)
  play(tab, "...")
  tab
}

// The gestures' buttons are 1 to 6, and this one moves on.
const moving_on = 7

fn key_for(input: Input, button: Int) -> Text {
  if input != :shortcut { return input.name }
  if button == moving_on { "right" } else { "{button}" }
}

fn press_down(tab: BrowserTab, input: Input, button: Int) {
  target = css(".choices > button:nth-of-type({button})")
  match input {
    :mouse => {
      tab.hover(target)
      tab.pointer_down()
    }
    :finger => tab.finger_down(target, 20.0, 20.0)
    else => {
      if input != :shortcut { tab.focus(target) }
      tab.key_down(key_for(input, button))
    }
  }
}

fn let_go(tab: BrowserTab, input: Input, button: Int) {
  match input {
    :mouse => tab.pointer_up()
    :finger => tab.finger_up()
    else => {
      // A key that's held repeats.
      tab.key_repeat(key_for(input, button))
      tab.key_up(key_for(input, button))
    }
  }
}

fn expect_an_untouched_silence(tab: BrowserTab) {
  expect tab.texts(css(".reel small, .scene")) == ["Shot 5 of 20", "Silence"]
  expect tab.stored(:local, "evening")
    == `{"ticket":2,"diary":{"shots":[null,null,null,null]},"is_blind":false}`
  expect tab.count(css(".them .posture-away")) == 0 and tab.count(css(".hearts .full")) == 4
}

test "a button that's pressed as the fright ends does nothing in the silence" {
  set_time_limit(120s)
  (input, button) = (each(Input.mouse, :finger, :space), each(3, moving_on))
  tab = in_the_fright(input)
  wait(7.9s)
  expect tab.is_visible("Shot 4 of 20")
  press_down(tab, input, button)
  wait(each(200ms, 2s))
  let_go(tab, input, button)
  expect_an_untouched_silence(tab)
}

test "a key does nothing just after the clock's cut, and works a second into the shot" {
  tab = in_the_fright()
  wait(8.2s)
  tab.press(each("3", "right"))
  expect_an_untouched_silence(tab)
  wait(800ms)
  tab.press("3")
  expect tab.texts(css(".made.warned strong, .outcome")) == ["Indy draws away.", "Lean closer"]
}

test "there's no wait when you move on yourself" {
  tab = in_the_fright()
  tab.press("right")
  tab.press("3")
  expect tab.is_visible("Shot 5 of 20") and tab.is_visible("Indy draws away.")
}

test "pausing and the help work just after the clock's cut" {
  tab = in_the_fright()
  wait(8.2s)
  if each(false, true) { tab.press("p") } else { tab.click("Pause") }
  expect tab.is_visible("Shot 5 of 20") and tab.is_visible("The film waits for you")
  tab.click("How to play")
  expect tab.count(css("dialog[open]")) == 1
}

test "pausing just after the clock's cut neither ends the wait nor draws it out" {
  tab = in_the_fright()
  wait(8.2s)
  tab.press("p")
  tab.press("3")
  expect_an_untouched_silence(tab)
  wait(1s)
  expect shot(tab) == "Shot 5 of 20" and tab.is_visible("The film waits for you")
  tab.press("3")
  expect tab.texts(css(".made strong")) == ["Lean closer"] and tab.is_visible("Indy draws away.")
}

test "a press on a button that's disabled doesn't count once the next shot enables it" {
  set_time_limit(120s)
  tab = in_the_fright()
  tab.click("Lean closer")
  wait(7.9s)
  press_down(tab, :mouse, 3)
  wait(2s)
  let_go(tab, :mouse, 3)
  expect tab.is_visible("Shot 5 of 20") and tab.is_enabled("Lean closer")
}

test "a press that does nothing leaves the focus where it was, for another try" {
  tab = in_the_fright()
  wait(8.2s)
  tab.press_in("Lean closer", "space")
  expect_an_untouched_silence(tab)
  wait(1s)
  tab.press("space")
  expect tab.is_visible("Indy draws away.") and tab.is_focused("Next shot")
}

type Cut = clock | right_arrow | another_tab

// When a press begins and ends, in milliseconds from the cut.
const timings: List<(Int, Int)> = [
  (-400, -200), (-200, 200), (-200, 1500), (200, 400), (400, 1500), (700, 900),
]

// Any of the buttons that can be pressed in the diary's latest shot.
fn any_button(played: Diary, start: Evening, edit rng: random.Rng) -> Int {
  date = played.evening(start)
  open = [1, 2, 3, 4, 5, 6].filter(key => date.obstacle(gestures_by_key(date)[key - 1]) is none)
  if rng.chance(0.3) { moving_on } else { rng.choice(open) else moving_on }
}

fn write_down(edit played: Diary, start: Evening, button: Int) {
  if button == moving_on { return played.next_shot() }
  played.make(gestures_by_key(played.evening(start))[button - 1])
}

test "however a shot ends, a press counts in the shot where it began, or not at all" {
  set_time_limit(120s)
  (input, cut, timing) = (Input.all[each(0..5)], Cut.all[each(0..3)], each(0..6))
  (begins, ends) = timings[timing]
  ticket = 1 + timing + 6 * (Int(cut) + 3 * Int(input))
  var rng = random.stream(ticket, 6)
  var played = Diary()
  start = evening.for_ticket(ticket)
  tab = begin(ticket)
  tab.set_frame_rate(20)
  for _ in 0..=rng.below(5) {
    tab.press("right")
    played.next_shot()
  }

  // Enter and the shortcuts act as they go down, and the rest as they're let go.
  acts = if input is :enter | :shortcut { begins } else { ends }
  if begins > 0 { played.next_shot() }
  button = any_button(played, start, edit rng)
  is_too_soon = cut == :clock and 0 < begins < 500
  if (acts < 0 or begins > 0) and not is_too_soon { write_down(edit played, start, button) }

  // Any move that's made in time puts the clock's cut off.
  if begins < 0 and not (cut == :clock and acts < 0) { played.next_shot() }

  var now = if cut == :clock { -8000 } else { -1000 }
  for moment in [begins, 0, ends].sorted() {
    wait(Duration.from_ms(moment - now))
    now = moment
    if moment == begins { press_down(tab, input, button) }
    if moment == ends { let_go(tab, input, button) }
    if moment == 0 and cut == :right_arrow { tab.press("right") }
    if moment == 0 and cut == :another_tab { open_tab("/?ticket={ticket}").press("right") }
  }

  expect tab.stored(:local, "evening")
    == `{"ticket":` + "{ticket}" + `,"diary":` + json.encode(played) + `,"is_blind":false}`
}

test "a double click moves on once" {
  tab = begin(2)
  play(tab, "..")
  label = each("Just watch", "Next shot")
  if label == "Next shot" { tab.click("Steal a glance") }
  tab.double_click(label)
  expect shot(tab) == "Shot 4 of 20"
}

test "two separate clicks, or two presses of the right arrow, move on twice" {
  tab = begin(2)
  play(tab, "..")
  is_by_key = each(false, true)
  for _ in 0..2 {
    if is_by_key { tab.press("right") } else { tab.click("Just watch") }
  }

  expect shot(tab) == "Shot 5 of 20"
}

// The buttons are found on the page, so that one which is added later gets tried too.
test "on any button of the film, a double click does to the evening just what one click does" {
  set_time_limit(120s)
  ticket = each(1..=6)
  var rng = random.stream(ticket, 7)
  (once, twice) = (begin(ticket), begin(ticket, device: Device { browser: "another" }))
  for tab in [once, twice] {
    tab.set_reduced_motion(true)
    tab.press("p")
  }

  while once.count(css(".choices")) == 1 {
    button =
      css(".choices > button:nth-of-type({1 + rng.below(once.count(css(".choices > button")))})")
    if once.is_disabled(button) { continue }
    once.click(button)
    twice.double_click(button)
    expect twice.stored(:local, "evening") == once.stored(:local, "evening")
  }
}

test "holding a key down doesn't run through the film" {
  tab = begin(2)
  tab.key_down("right")
  for _ in 0..5 { tab.key_repeat("right") }
  expect tab.is_visible("Shot 2 of 20")
}

test "a double click on the lights doesn't make a gesture" {
  set_time_limit(120s)
  tab = arrive(2)
  tab.resize(1280, 800)
  start = tab.bounding_box("Dim the lights")
  tab.double_click("Dim the lights")
  middle = start.y + start.height / 2.0
  expect tab.bounding_boxes(css(".choice"))
    .any(box => box.overlaps(start) and box.y < middle < box.y + box.height)
  expect tab.is_visible("Shot 1 of 20") and tab.count(css(".made")) == 0
}
