// Measures the film on small screens, in a real browser.
import test_tabs { BoundingBox, BrowserTab, css }
import ./visitor {
  Device, Screen, answer, arrive, begin, guard_down_and_up, hand_taken, play, say, warn_me,
  warned_of,
}

with test_tabs

const phones: List<Screen> = [(844, 390), (320, 568), (667, 375), (375, 667)]

// These are other phones, with and without the browser's own bars, and tablets and small windows.
const other_screens: List<Screen> = [
  (568, 320), (740, 360), (844, 340), (932, 430), (375, 553), (360, 640), (320, 740), (390, 720),
  (412, 915), (600, 600), (768, 1024), (800, 600), (860, 861), (1024, 600),
]

// Stet's look makes text and controls larger on a touch screen.
fn phone(screen: Screen, has_touch: Bool = true) -> Device { Device { screen, has_touch } }

fn whole(screen: Screen) -> BoundingBox {
  BoundingBox { x: 0.0, y: 0.0, width: F64(screen.0), height: F64(screen.1) }
}

// Layout is in 64ths of a pixel, so edges that meet may differ by that much.
fn is_inside(box: BoundingBox, frame: BoundingBox) -> Bool {
  slack = 1.0 / 64.0
  box.x >= frame.x - slack
    and box.y >= frame.y - slack
    and box.x + box.width <= frame.x + frame.width + slack
    and box.y + box.height <= frame.y + frame.height + slack
}

fn outside(boxes: [BoundingBox], frames: [BoundingBox]) -> List<BoundingBox> {
  boxes.filter(box => not frames.any(frame => is_inside(box, frame)))
}

fn overlapping(boxes: [BoundingBox]) -> List<BoundingBox> {
  boxes.filter(box => boxes.count(other => other.overlaps(box)) > 1)
}

const words = ".scene, .waiting, .subtitle, .name, .caption p, .nerve > *, h1, .reel small"
const faces_and_hands = ".seats .head > ellipse:last-of-type, .seats .hand"

fn expect_it_fits(tab: BrowserTab, screen: Screen) {
  window = whole(screen)

  // Nothing has to be scrolled to.
  frames = tab.bounding_boxes(css(".page, .stage, .screen, .audience, .seats"))
  expect outside(frames, [window]) == [] and not tab.overflows_horizontally(css("html, .choice"))
  expect tab.texts(css(".scene, .subtitle, .opening")).size == 3

  // Nothing is cropped, or lies on anything else. Only the two of you may touch.
  (stage, seats) = (frames[1], frames[4])
  couple = tab.bounding_boxes(css(faces_and_hands))
  labels = tab.bounding_boxes(css(words))
  buttons = tab.bounding_boxes(css("button"))
  expect couple.size == 6 and outside(couple, [seats]) == [] and is_inside(seats, stage)
  expect outside(tab.bounding_boxes(css(".scene, .subtitle, .caption p")), [stage]) == []
  expect outside(labels + buttons, [window]) == [] and overlapping(labels + buttons) == []
  expect not couple.any(part => (labels + buttons).any(label => label.overlaps(part)))

  // The top bar has three buttons besides your seven.
  expect buttons.size == 10 and buttons.all(button => min(button.width, button.height) >= 40.0)

  // Each gesture shows all that it has to say, which includes its weight and its cost.
  details = ".choice :is(strong, .alibi, .says, .caution, .cost, .gauge)"
  shown = tab.bounding_boxes(css(details))
  expect shown.size == tab.count(css(".choice :is(strong, span:not(.about))"))
  expect outside(shown, buttons) == [] and overlapping(shown) == []
}

test "on a small phone, a silence fits before and after a glance" {
  set_time_limit(120s)
  screen = phones[each(0..4)]
  tab = begin(2, device: phone(screen, has_touch: each(false, true)))
  tab.press("p")
  play(tab, "1144")
  expect tab.texts(css(".scene, .opening")) == ["Silence", "Indy is watching the film."]
  expect tab.count(css(".hearts .full")) == 2 and tab.count(css(".hearts .spent")) == 2
  expect_it_fits(tab, screen)
  tab.press("1")
  expect tab.is_visible("Indy smiles, and looks right back.")
  expect_it_fits(tab, screen)
}

fn expect_every_shot_fits(tab: BrowserTab, screen: Screen, keys: Str) {
  expect_it_fits(tab, screen)
  tab.press("p")
  for key in keys.chars {
    expect_it_fits(tab, screen)
    if key != '.' {
      tab.press("{key}")
      expect_it_fits(tab, screen)
    }

    tab.press("right")
  }
}

test "on a small phone, every shot fits in an evening that ends hand in hand" {
  set_time_limit(120s)
  screen = phones[each(0..4)]
  tab = begin(2, device: phone(screen, has_touch: false))
  expect_every_shot_fits(tab, screen, hand_taken)
}

// Robin's evening has the longest subtitle, and the longest caption that a search could find.
test "on a small phone, every shot fits in an evening where they draw away and come back" {
  set_time_limit(120s)
  screen = phones[each(0..4)]
  tab = begin(80, device: phone(screen))
  expect_every_shot_fits(tab, screen, ".66.233..14146..44..")
}

// These are the shots where they're drawn farthest out, and where the caption is longest.
test "the film fits on other phones, tablets and small windows" {
  set_time_limit(120s)
  (keys, has_touch) = each((".66.233..14146", false), (".66.233..14146..", true))
  tab = begin(80, device: phone((320, 568), has_touch: has_touch))
  tab.press("p")
  play(tab, keys)
  tab.press("4")
  for (width, height) in other_screens {
    tab.resize(width, height)
    expect_it_fits(tab, (width, height))
  }
}

test "on a larger phone, the film and every button fit on the screen together" {
  set_time_limit(120s)
  tab = arrive(2)
  tab.resize(390, 740)
  expect tab.bounding_box("Dim the lights").y + tab.bounding_box("Dim the lights").height <= 740.0
  tab.click("Dim the lights")
  next = tab.bounding_box("Just watch")
  expect tab.bounding_box(css(".screen")).y >= 0.0 and next.y + next.height <= 740.0
  expect not tab.overflows_horizontally(css("html"))
}

// The page may scroll down, but these parts keep within their frames and off each other.
fn expect_room_for(tab: BrowserTab, parts: Str, frames: Str) {
  boxes = tab.bounding_boxes(css(parts))
  expect boxes.size > 0 and overlapping(boxes) == []
  expect outside(boxes, tab.bounding_boxes(css(frames))) == []
  expect not tab.overflows_horizontally(css("html, {frames}"))
}

fn are_easy_to_tap(tab: BrowserTab, controls: Str) -> Bool {
  boxes = tab.bounding_boxes(css(controls))
  boxes.size > 0 and boxes.all(box => min(box.width, box.height) >= 40.0)
}

test "on a small phone, the keyboard can see the choice of a blind date" {
  set_time_limit(120s)
  screen = phones[each(0..4)]
  tab = arrive(9, device: phone(screen))
  tab.press_in("How to play", "tab")
  tab.press("space")
  expect tab.is_checked("Make it a blind date") and are_easy_to_tap(tab, ".blind")
  expect is_inside(tab.bounding_box(css(".blind")), whole(screen))
  expect_room_for(tab, ".blind, #begin", ".lobby")
  expect_room_for(tab, ".caption p", ".stage")
  tab.click("How to play")
  expect_room_for(tab, ".manners li, .habits li", ".manners, .habits")
  expect not tab.overflows_horizontally(css("dialog"))
}

test "on a small phone, there's room for a blind date's questions and their marks" {
  set_time_limit(120s)
  screen = phones[each(0..4)]
  tab = begin(9, is_blind: true, device: phone(screen))
  expect_it_fits(tab, screen)
  play(tab, guard_down_and_up)
  expect_room_for(tab, "legend, .questions label", "fieldset")
  expect_room_for(tab, ".questions input, .questions label span", ".questions label")
  expect_room_for(tab, "fieldset, .prompt, .partings button", ".corner")
  expect are_easy_to_tap(tab, ".questions label, .partings button")
  answer(tab, ["friendly", "meant", "meant", "habit"])
  say(tab, "Ask for a second date")
  expect_room_for(tab, ".marks li > div, .verdict > *", ".marks li")
  expect_room_for(tab, ".guard, .event, .theirs p", "li .theirs")
  expect_room_for(tab, ".encore > *", ".encore")
}

test "on a small phone, there's room for the walk home to suggest a blind date" {
  set_time_limit(120s)
  tab = begin(2, device: phone(phones[each(0..4)]))
  play(tab, hand_taken)
  say(tab, "Just say goodnight")
  expect_room_for(tab, ".suggestion > *", ".suggestion")
  expect are_easy_to_tap(tab, ".suggestion button")
}

test "on a small phone, the keyboard can see the choice of warnings" {
  set_time_limit(120s)
  screen = phones[each(0..4)]
  tab = arrive(9, device: phone(screen))
  tab.press_in("How to play", "tab")
  tab.press("tab")
  tab.press("space")
  expect tab.is_checked(warn_me) and are_easy_to_tap(tab, ".warn-me")
  expect is_inside(tab.bounding_box(css(".warn-me")), whole(screen))
  expect_room_for(tab, ".blind, .warn-me, #begin", ".lobby")
}

fn expect_signs(tab: BrowserTab, count: Int) {
  signs = tab.bounding_boxes(css(".caution svg"))
  expect signs.size == count and signs.all(sign => min(sign.width, sign.height) >= 11.0)
  expect outside(signs, tab.bounding_boxes(css(".caution"))) == []
}

test "on a small phone, each warning's sign can be seen" {
  set_time_limit(120s)
  screen = phones[each(0..4)]
  tab = begin(
    9,
    is_blind: true,
    is_warned: true,
    device: phone(screen, has_touch: each(false, true)),
  )
  tab.press("p")
  play(tab, "....")
  tab.reload()
  expect warned_of(tab) == ["Steal a glance", "Reach for popcorn", "Lean closer", "Use the armrest"]
  expect_signs(tab, 4)
  expect_it_fits(tab, screen)
}

test "on a small phone, every shot fits with the warnings on" {
  set_time_limit(120s)
  screen = phones[each(0..4)]
  tab = begin(80, is_warned: true, device: phone(screen))
  expect_every_shot_fits(tab, screen, ".66.233..14146..44..")
}

// The longest label has a warning here. The last three sizes have room to spell the warning out.
test "the warnings fit on the other sizes too" {
  set_time_limit(120s)
  tab = begin(2, is_warned: true, device: phone((320, 568), has_touch: each(false, true)))
  tab.press("p")
  play(tab, "4")
  for (width, height) in phones + other_screens {
    tab.resize(width, height)
    expect_signs(tab, 2)
    expect_it_fits(tab, (width, height))
  }

  for (width, height) in [(861, 602), (1280, 602), (1920, 1080)] {
    tab.resize(width, height)
    expect_room_for(tab, ".warned :is(strong, .alibi, .says, .caution, .cost, .gauge)", ".warned")
    expect tab.bounding_boxes(css(".caution small")).count(box => box.width > 100.0) == 2
  }
}
