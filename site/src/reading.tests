// Page tests for your reading of a blind date.
import test_tabs { BrowserTab, css, open_tab, wait }
import ./visitor { answer, begin_blind, play, say, sitting_still }

with test_tabs

// If you sit still, Noor means the gestures in shots 2 and 3, and leans by habit in shot 6.
fn at_the_corner(ticket: Int) -> BrowserTab {
  tab = begin_blind(ticket)
  play(tab, sitting_still)
  wait(1.1s)
  tab
}

fn chosen(tab: BrowserTab) -> List<Text> { tab.texts(css(".questions input:checked + span")) }

fn may_speak(tab: BrowserTab) -> Bool { tab.count(css(".partings button:disabled")) == 0 }

test "the corner asks how they feel and recalls three gestures, in place of its counts" {
  tab = at_the_corner(2)
  expect tab.count(css(".evidence")) == 0 and chosen(tab) == []
  expect tab.texts(css("legend")) == [
    "How does Noor feel about you now?",
    "Shot 2 · A joke The ghost has been practicing its roar, and gets hiccups. Noor leans your way. Meant, or only habit?",
    "Shot 3 · Suspense Constance follows the wet footprints, alone… Noor glances at you. Meant, or only habit?",
    "Shot 6 · A chase “RUN, Pemberton! No, the OTHER way!” Noor leans your way. Meant, or only habit?",
  ]
  expect tab.texts(css(".questions label"))[..5]
    == ["friendly", "curious", "smitten", "meant", "only habit"]
}

test "you can't speak until you've answered everything, and a reload keeps your answers" {
  tab = at_the_corner(2)
  answer(tab, ["curious"])
  tab.reload()
  wait(1.1s)
  expect chosen(tab) == ["curious"] and tab.count(css(".partings button:enabled")) == 0
  answer(tab, ["smitten", "habit", "meant"])
  expect chosen(tab) == ["smitten", "only habit", "meant"] and not may_speak(tab)
  answer(tab, ["smitten", "meant", "meant", "habit"])
  tab.reload()
  wait(1.1s)
  expect chosen(tab) == ["smitten", "meant", "meant", "only habit"] and may_speak(tab)
}

test "with no gesture to recall, there's just the one question" {
  tab = at_the_corner(14)
  expect tab.texts(css("legend")) == ["How does Ari feel about you now?"] and not may_speak(tab)
  answer(tab, ["friendly"])
  expect may_speak(tab)
}

test "your answers don't change the ending" {
  tab = at_the_corner(2)
  answer(tab, [each("friendly", "curious", "smitten"), each("meant", "habit"), "meant", "habit"])
  say(tab, "Ask for a second date")
  expect tab.texts(css(".ending h2")) == ["Out of the Blue"]
}

test "two tabs share their answers, and neither can change them once one has spoken" {
  first = at_the_corner(2)
  second = open_tab("/?ticket=2&blind=1")
  answer(first, ["curious", "meant", "meant", "habit"])
  answer(second, ["smitten"])
  expect chosen(first) == ["smitten", "meant", "meant", "only habit"]
    and chosen(second) == chosen(first)
  say(first, "Just say goodnight")
  expect second.count(css("input")) == 0 and second.is_visible("Ships in the Night")
}

test "the corner can be answered by keyboard alone" {
  set_time_limit(120s)
  tab = at_the_corner(2)
  for key in ["tab", "right", "right", "tab", "space", "tab", "space", "tab", "down", "tab"] {
    tab.press(key)
  }

  expect chosen(tab) == ["smitten", "meant", "meant", "only habit"]
  tab.press("enter")
  expect tab.texts(css(".ending h2")) == ["Out of the Blue"]
}
