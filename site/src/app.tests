// Page tests for the lobby and the film.
import test_tabs { BrowserTab, css, open_tab, role, wait }
import ./art/look { Dye, Hairstyle, Skin }
import ./visitor { arrive, begin, companion_shown, in_row, play, say, watch }

with test_tabs

fn nerve(tab: BrowserTab) -> Text? { tab.attribute(css(".hearts"), "aria-label") }

test "the example in README.md goes as it says" {
  tab = begin(2)
  tab.press("p")
  play(tab, "...")
  expect tab.texts(css(".scene, .opening span")) == ["A fright", "Indy leans your way."]
  tab.press("3")
  expect tab.is_visible("Your shoulders almost touch. It could just be the film.")
  tab.press("right")
  tab.press("3")
  expect tab.texts(css(".scene, .outcome")) == ["Silence", "Indy draws away."]
  play(tab, ".".repeat(16))
  say(tab, "Ask for a second date")
  expect tab.texts(css(".ending h2, .feelings h3"))
    == ["A Definite Maybe", "Indy arrived smitten, and left curious."]
  expect in_row(tab, 5, ".theirs p") == "I can't. Not that fast."
}

test "the lobby names the film, your companion and their habit" {
  tab = arrive(2)
  expect tab.is_visible("A Summer with the Crimson Ghost")
  expect tab.texts(css(".tip"))
    == ["Indy skipped dinner, and will go for the popcorn whatever is on."]
}

test "the same gestures prove little in a fright, and say a great deal in silence" {
  tab = begin(4)
  watch(tab, 2)
  expect tab.texts(css(".scene")) == ["A fright"] and tab.count(css(".cost")) == 0
  expect tab.texts(css(".says")) == List.filled(5, "proves little")
  watch(tab, 1)
  expect tab.texts(css(".scene")) == ["Silence"] and tab.count(css(".cost svg")) == 8
  expect tab.texts(css(".says")) == List.filled(4, "says a great deal")
  expect tab.attribute(css("#about-lean .gauge"), "style") == "width: 60%;"
}

test "a fright puts your hand on the armrest, and you can leave it there" {
  tab = begin(2)
  watch(tab, 3)
  tab.press_in("Use the armrest", "enter")
  expect tab.count(css(".you .hand-armrest")) == 1 and nerve(tab) == "4 of 4"
  expect tab.is_disabled("Lean closer") and tab.is_focused("Next shot")
  tab.click("Next shot")
  tab.click("Leave your hand there")
  expect tab.count(css(".you .hand-armrest")) == 1 and nerve(tab) == "2 of 4"
  expect tab.count(css(".hearts .full")) == 2
}

test "their gestures are drawn, and captioned with the excuse that they had" {
  tab = begin(4)
  watch(tab, 2)
  expect tab.texts(css(".opening")) == ["Jules leans your way. a perfect excuse their habit"]
  expect tab.count(css(".them .posture-leaning")) == 1
    and tab.count(css(".you .posture-upright")) == 1
  tab.click("Lean closer")
  expect tab.texts(css(".outcome")) == ["Your shoulders almost touch. It could just be the film."]
}

test "when they draw away, the only thing you can do is give them room" {
  tab = begin(4)
  watch(tab, 3)
  tab.click("Lean closer")
  expect tab.texts(css(".outcome")) == ["Jules draws away."]
  tab.click("Next shot")
  expect tab.texts(css(".choice:enabled strong")) == ["Give them room"]
  expect tab.count(css(".alibi", text: "Only they can close the gap.")) == 5
  tab.click("Give them room")
  expect tab.count(css(".them .posture-away")) == 1 and tab.count(css(".you .posture-upright")) == 1
  watch(tab, 2)
  expect tab.has_text(css(".opening"), "Jules settles back to the middle.")
  expect tab.count(css(".them .posture-away")) == 0
}

test "their gesture is safe to copy only in the same shot, as the help says" {
  tab = begin(2)
  watch(tab, 3)
  expect tab.has_text(css(".opening"), "Indy leans your way.")
  watch(tab, 1)
  tab.click("Lean closer")
  expect tab.texts(css(".outcome")) == ["Indy draws away."]
  tab.click("How to play")
  expect tab.has_text(role(:dialog), "a gesture that they made themselves in the same shot.")
}

test "keys make gestures, but not in the lobby and not toward someone who has drawn away" {
  tab = arrive(4)
  tab.press("3")
  tab.click("Dim the lights")
  expect tab.count(css(".made")) == 0
  for key in ["right", "right", "right", "3", "right"] { tab.press(key) }
  expect tab.count(css(".them .posture-away")) == 1
  for key in ["1", "2", "3", "4", "5"] { tab.press(key) }
  expect tab.count(css(".made")) == 0
  tab.press("6")
  expect tab.texts(css(".made strong")) == ["Give them room"]
}

test "the keyboard can find out what each picture button does" {
  tab = begin(2)
  label = each("Pause", "Turn the sound on", "How to play")
  tab.press_in(label, "tab")
  tab.press("shift+tab")
  wait(1s)
  expect tab.is_focused(role(:button, label)) and tab.texts(role(:tooltip)) == [label]
}

test "a ticket's companion has a set look, and the blind ticket's one has another" {
  (is_blind, name, skin, dye, hairstyle) = each(
    (false, "Indy", Skin.tan, Dye.black, Hairstyle.bun),
    (true, "Noor", Skin.brown, Dye.copper, Hairstyle.long),
  )

  tab = arrive(2, is_blind: is_blind)
  (face, hair) = (css(".them .head > ellipse:last-of-type"), css(".them .head > path:first-child"))
  expect companion_shown(tab) == name and tab.attribute(face, "fill") == "{skin.tone}"
  expect tab.attribute(hair, "fill") == "{dye.color}"
    and tab.attribute(hair, "d") == hairstyle.behind
  expect tab.count(css(".them .glasses")) == 1
}

fn your_hair(tab: BrowserTab) -> (Text?, Text?) {
  hair = css(".you .head > path:first-child")
  (tab.attribute(hair, "d"), tab.attribute(hair, "fill"))
}

test "a change of look is remembered" {
  tab = arrive(2)
  before = your_hair(tab)
  tab.click("Change my look")
  after = your_hair(tab)
  tab.reload()
  expect after != before and your_hair(tab) == after
}

test "the sound can be turned off, and stays off" {
  set_time_limit(120s)

  // The simulated browser has no Web Audio, so this test moves to a real one and plays every cue.
  tab = open_tab("/?ticket=2")
  tab.click("Dim the lights")
  watch(tab, 7)
  tab.click("Turn the sound off")
  expect tab.is_visible("Shot 8 of 20") and tab.count(role(:alert)) == 0
  tab.reload()
  expect tab.is_visible("Turn the sound on")
}

test "random clicks never break the page" {
  set_time_limit(120s)
  tab = begin(2)
  tab.set_frame_rate(4)
  tab.run_random_steps(80)
}

test "the picture, the subtitle and the excuses all follow the shot" {
  tab = begin(2)
  expect tab.count(css(".staging-lecture, .staging-trek")) == 1
  watch(tab, 2)
  expect tab.count(css(".staging-creep")) == 1 and tab.count(css(".lit-by-suspense")) == 1
  expect tab.texts(css(".subtitle")) == ["Constance follows the wet footprints, alone…"]
  expect tab.texts(css(".opening")) == ["Indy glances at you. a thin excuse"]
  expect tab.texts(css(".alibi")) == [
    "A crick in your neck?", "Hungry? Now?", "Bracing yourself.", "Something to grip.",
    "Use the armrest first.", "A lumpy seat?",
  ]
}
