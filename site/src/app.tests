import test_tabs { BrowserTab, css, open_tab }

with test_tabs

// Ticket 2 is Indy, who is hungry and smitten. Its film begins with a dull stretch, a joke,
// suspense, a fright and silence. Ticket 4 is Jules, who is only a friend. Its film begins with a
// dull stretch, suspense, a fright, silence and a joke.
fn begin(ticket: Int) -> BrowserTab {
  tab = open_tab("/?ticket={ticket}")
  tab.click("Dim the lights")
  tab
}

fn watch(tab: BrowserTab, shots: Int) {
  for _ in 0..shots { tab.click(css("#next")) }
}

fn nerve(tab: BrowserTab) -> Text? { tab.attribute(css(".hearts"), "aria-label") }

test "the lobby names the film, your companion and their habit" {
  tab = open_tab("/?ticket=2")
  expect tab.is_visible("A Summer with the Crimson Ghost")
  expect tab.texts(css(".tip"))
    == ["Indy skipped dinner, and will go for the popcorn whatever is on."]
}

test "a ticket that makes no sense gets some other evening" {
  tab = open_tab("/?ticket={each("", "-3", "soon", "99999999999999999999")}")
  expect tab.is_visible("Dim the lights")
}

test "the same gestures prove little in a fright, and say a great deal in silence" {
  tab = begin(4)
  watch(tab, 2)
  expect tab.texts(css(".scene")) == ["A fright"] and tab.count(css(".cost")) == 0
  expect tab.texts(css(".says")) == List.filled(5, "proves little")
  watch(tab, 1)
  expect tab.texts(css(".scene")) == ["Silence"] and tab.count(css(".cost svg")) == 8
  expect tab.texts(css(".says")) == List.filled(4, "says a great deal")
  expect tab.attribute(css("#about-lean .gauge"), "style") == "width: 60%;"
}

test "a fright puts your hand on the armrest, and you can leave it there" {
  tab = begin(2)
  watch(tab, 3)
  tab.click("Use the armrest")
  expect tab.count(css(".you .hand-armrest")) == 1 and nerve(tab) == "4 of 4"
  expect tab.is_disabled("Lean closer") and tab.is_focused("Next shot")
  tab.click("Next shot")
  tab.click("Leave your hand there")
  expect tab.count(css(".you .hand-armrest")) == 1 and nerve(tab) == "2 of 4"
  expect tab.count(css(".hearts .full")) == 2
}

test "their gestures are drawn, and captioned with the excuse that they had" {
  tab = begin(4)
  watch(tab, 2)
  expect tab.texts(css(".opening")) == ["Jules leans your way. a perfect excuse their habit"]
  expect tab.count(css(".them .posture-leaning")) == 1
    and tab.count(css(".you .posture-upright")) == 1
  tab.click("Lean closer")
  expect tab.texts(css(".outcome")) == ["Your shoulders almost touch. It could just be the film."]
}

test "when they draw away, the only thing you can do is give them room" {
  tab = begin(4)
  watch(tab, 3)
  tab.click("Lean closer")
  expect tab.texts(css(".outcome")) == ["Jules draws away."]
  tab.click("Next shot")
  expect tab.texts(css(".choice:enabled strong")) == ["Give them room"]
  expect tab.count(css(".alibi", text: "Only they can close the gap.")) == 5
  tab.click("Give them room")
  expect tab.count(css(".them .posture-away")) == 1 and tab.count(css(".you .posture-upright")) == 1
  watch(tab, 2)
  expect tab.has_text(css(".opening"), "Jules settles back to the middle.")
  expect tab.count(css(".them .posture-away")) == 0
}
