// Page tests for your reading of a blind date.
import test_tabs { BrowserTab, css, open_tab, wait }
import ./visitor { answer, begin, guard_down_and_up, in_row, play, say, sitting_still }

with test_tabs

// If you sit still, Noor means the gestures in shots 2 and 3, and leans by habit in shot 6.
fn at_the_corner(ticket: Int) -> BrowserTab {
  tab = begin(ticket, is_blind: true)
  play(tab, sitting_still)
  wait(1.1s)
  tab
}

fn chosen(tab: BrowserTab) -> List<Text> { tab.texts(css(".questions input:checked + span")) }

fn may_speak(tab: BrowserTab) -> Bool { tab.count(css(".partings button:disabled")) == 0 }

test "the corner asks how they feel and recalls three gestures, in place of its counts" {
  tab = at_the_corner(2)
  expect tab.count(css(".evidence")) == 0 and chosen(tab) == []
  expect tab.texts(css("legend")) == [
    "How does Noor feel about you now?",
    "Shot 2 · A joke The ghost has been practicing its roar, and gets hiccups. Noor leans your way. Meant, or only habit?",
    "Shot 3 · Suspense Constance follows the wet footprints, alone… Noor glances at you. Meant, or only habit?",
    "Shot 6 · A chase “RUN, Pemberton! No, the OTHER way!” Noor leans your way. Meant, or only habit?",
  ]
  expect tab.texts(css(".questions label"))[..5]
    == ["friendly", "curious", "smitten", "meant", "only habit"]
}

test "you can't speak until you've answered everything, and a reload keeps your answers" {
  tab = at_the_corner(2)
  answer(tab, ["curious"])
  tab.reload()
  wait(1.1s)
  expect chosen(tab) == ["curious"] and tab.count(css(".partings button:enabled")) == 0
  answer(tab, ["smitten", "habit", "meant"])
  expect chosen(tab) == ["smitten", "only habit", "meant"] and not may_speak(tab)
  answer(tab, ["smitten", "meant", "meant", "habit"])
  tab.reload()
  wait(1.1s)
  expect chosen(tab) == ["smitten", "meant", "meant", "only habit"] and may_speak(tab)
}

test "with no gesture to recall, there's just the one question" {
  tab = at_the_corner(14)
  expect tab.texts(css("legend")) == ["How does Ari feel about you now?"] and not may_speak(tab)
  answer(tab, ["friendly"])
  expect may_speak(tab)
}

test "your answers don't change the ending" {
  tab = at_the_corner(2)
  answer(tab, [each("friendly", "curious", "smitten"), each("meant", "habit"), "meant", "habit"])
  say(tab, "Ask for a second date")
  expect tab.texts(css(".ending h2")) == ["Out of the Blue"]
}

test "the walk home sets each answer beside the truth, and names the manner and the habit" {
  tab = at_the_corner(2)
  answer(tab, ["curious", "meant", "habit", "habit"])
  say(tab, "Just say goodnight")
  expect tab.texts(css(".marks h3, .verdict")) == [
    "You read 2 of 4 right",
    "Wrong. You said: curious. The truth: smitten.",
    "Right. You said: meant. The truth: meant.",
    "Wrong. You said: only habit. The truth: meant.",
    "Right. You said: only habit. The truth: only habit.",
  ]
  expect tab.texts(css(".marks .recalled b"))
    == ["Shot 2 · A joke", "Shot 3 · Suspense", "Shot 6 · A chase"]
  expect tab.texts(css(".manner b, .habit b"))
    == ["Their manner was affectionate.", "Their habit was leaning."]
}

test "a row says when their guard came down, and when it went back up" {
  tab = begin(9, is_blind: true)
  play(tab, guard_down_and_up)
  answer(tab, ["smitten", "meant", "meant", "meant"])
  say(tab, "Ask for a second date")
  expect tab.texts(css(".ending h2, .manner b")) == ["Ask Me Again", "Their manner was guarded."]
  expect in_row(tab, 14, ".guard") == "Their guard came down"
  expect in_row(tab, 19, ".guard") == "Their guard went back up"
  expect tab.count(css(".guard")) == 2 and tab.texts(css(".found")) == ["Ask Me Again"]
}

fn score_and_tally(tab: BrowserTab) -> List<Text> { tab.texts(css(".marks h3, .tally")) }

test "each blind ticket counts only the first time that it's finished" {
  set_time_limit(120s)
  tab = begin(2, is_blind: true)
  play(tab, "...")
  tab.reload()
  tab.visit("/?ticket=2")
  expect tab.is_visible("Dim the lights") and not tab.is_checked("Make it a blind date")
  tab.back()
  expect tab.is_visible("Shot 4 of 20")
  play(tab, sitting_still[3..])
  answer(tab, ["smitten", "meant", "meant", "meant"])
  say(tab, "Ask for a second date")
  tab.reload()
  one_finished = "1 blind date finished, 0 read without a mistake"
  expect score_and_tally(tab) == ["You read 3 of 4 right", one_finished]

  tab.click("Relive this one")
  tab.click("Dim the lights")
  play(tab, sitting_still)
  expect chosen(tab) == []
  answer(tab, ["smitten", "meant", "meant", "habit"])
  say(tab, "Ask for a second date")
  expect score_and_tally(tab) == ["You read 4 of 4 right", one_finished]

  tab.visit("/?ticket=14&blind=1")
  tab.click("Dim the lights")
  play(tab, sitting_still)
  answer(tab, ["friendly"])
  say(tab, "Offer to be friends")
  two_finished = "2 blind dates finished, 1 read without a mistake"
  expect score_and_tally(tab) == ["You read 1 of 1 right", two_finished]

  // An ordinary date has no marks, and isn't counted.
  tab.visit("/?ticket=4")
  tab.click("Dim the lights")
  play(tab, sitting_still)
  say(tab, "Offer to be friends")
  expect score_and_tally(tab) == [two_finished]
}

test "two tabs share their answers, and neither can change them once one has spoken" {
  first = at_the_corner(2)
  second = open_tab("/?ticket=2&blind=1")
  answer(first, ["curious", "meant", "meant", "habit"])
  answer(second, ["smitten"])
  expect chosen(first) == ["smitten", "meant", "meant", "only habit"]
    and chosen(second) == chosen(first)
  say(first, "Just say goodnight")
  expect second.count(css("input")) == 0 and second.is_visible("Ships in the Night")
}

test "the corner can be answered by keyboard alone" {
  set_time_limit(120s)
  tab = at_the_corner(2)
  for key in ["tab", "right", "right", "tab", "space", "tab", "space", "tab", "down", "tab"] {
    tab.press(key)
  }

  expect chosen(tab) == ["smitten", "meant", "meant", "only habit"]
  tab.press("enter")
  expect tab.texts(css(".ending h2")) == ["Out of the Blue"]
}
