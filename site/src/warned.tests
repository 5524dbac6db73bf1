// Page tests for the warnings, and the checkbox that turns them on.
import test_tabs { css, open_blank_tab }
import ./visitor { Device, answer, arrive, begin, hand_taken, play, say, warn_me, warned_of }

with test_tabs

const all_four: List<Text> = [
  "Steal a glance", "Reach for popcorn", "Lean closer", "Use the armrest",
]

test "there's no warning until the silence, where all that you can do has one" {
  tab = begin(2, is_warned: true)
  expect tab.texts(css(".scene")) == ["A dull stretch"] and warned_of(tab) == []
  play(tab, "...")
  expect tab.texts(css(".scene")) == ["A fright"] and warned_of(tab) == []
  play(tab, ".")
  expect tab.texts(css(".scene")) == ["Silence"] and warned_of(tab) == all_four
  expect tab.texts(css(".caution")) == List<Text>.filled(4, "might be too much")
}

test "a gesture with a warning is made at once for its usual cost, and the warnings last out the shot" {
  tab = begin(2, is_warned: true)
  play(tab, "....")
  if each(false, true) { tab.click("Lean closer") } else { tab.press("3") }
  expect tab.is_visible("Indy draws away.") and tab.count(css(".hearts .full")) == 2
  expect warned_of(tab) == all_four
  tab.reload()
  expect warned_of(tab) == all_four
  tab.click("Next shot")
  expect tab.is_enabled("Give them room") and warned_of(tab) == []
}

test "the popcorn has no warning when Indy has just reached for it" {
  tab = begin(2, is_warned: true)
  play(tab, "........")
  expect tab.texts(css(".scene")) == ["Silence"] and tab.has_text(css(".opening"), "popcorn")
  expect warned_of(tab) == ["Steal a glance", "Lean closer", "Use the armrest"]
  expect tab.is_enabled("Reach for popcorn") and tab.is_enabled("Sit back")
}

test "in a joke, staying put and an open hand have warnings if you have the nerve for them" {
  tab = begin(2, is_warned: true)
  play(tab, "4")
  expect warned_of(tab) == ["Leave your hand there", "Turn your palm up"]
  tab.visit("/?ticket=9&blind=1")
  tab.click("Dim the lights")
  play(tab, "4")
  expect tab.texts(css(".scene")) == ["A joke"] and warned_of(tab) == []
  expect tab.texts(css(".alibi"))[3..5] == ["You haven't the nerve.", "You haven't the nerve."]
}

test "a blind date has warnings too, and the browser remembers that you asked" {
  tab = begin(9, is_blind: true, is_warned: true)
  play(tab, "....")
  expect tab.texts(css(".scene")) == ["Silence"] and warned_of(tab) == all_four
  tab.reload()
  expect warned_of(tab) == all_four
  play(tab, "................")
  answer(tab, ["curious", "meant", "meant", "meant"][..tab.count(css("fieldset"))])
  say(tab, "Just say goodnight")
  tab.click("Another evening")
  expect tab.is_checked(warn_me)
  tab.click(warn_me)
  tab.reload()
  expect not tab.is_checked(warn_me)
}

test "a screen reader hears the warning with its button" {
  tab = begin(2, is_warned: true)
  play(tab, "........")
  for (label, has_warning) in [("Lean closer", true), ("Reach for popcorn", false)] {
    description = tab.attribute(label, "aria-describedby") else ""
    expect tab.has_text(css("#{description}"), "might be too much") == has_warning
  }
}

test "the warnings are off in a new browser" {
  tab = arrive(2)
  expect not tab.is_checked(warn_me)
  tab.click("Dim the lights")
  play(tab, "....")
  expect tab.is_visible("Shot 5 of 20") and tab.count(css(".caution, .warned")) == 0
}

test "keepsakes that don't mention the warnings open with them off" {
  tab = open_blank_tab()
  tab.store(
    :local,
    "keepsakes",
    `{"endings":["kind_no"],"look":-7,"is_muted":true,"blind_dates":[[9,true]]}`,
  )
  tab.store(
    :local,
    "evening",
    `{"ticket":2,"diary":{"shots":[null,null,null,null]},"is_blind":false}`,
  )
  tab.visit("/?ticket=2")
  expect tab.is_visible("Shot 5 of 20") and warned_of(tab) == []
  play(tab, "...............3")
  say(tab, "Just say goodnight")
  tab.click("Another evening")
  expect not tab.is_checked(warn_me)
  tab.click(warn_me)
  tab.visit("/?ticket=2")
  tab.click("Dim the lights")
  play(tab, hand_taken)
  say(tab, "Ask for a second date")
  expect tab.texts(css(".found")) == ["The Long Way Home", "A Kind No", "Room to Breathe"]
  expect tab.is_visible("1 blind date finished, 1 read without a mistake")
}

test "the same moves give the same walk home, with the warnings on or off" {
  warned = begin(2, is_warned: true)
  unwarned = begin(2, device: Device { browser: "another" })
  for tab in [warned, unwarned] {
    play(tab, hand_taken)
    say(tab, "Ask for a second date")
    expect tab.texts(css(".ending h2")) == ["The Long Way Home"]
  }

  expect warned.count(css(".thoughts li")) == 20 and warned.screen() == unwarned.screen()
  expect warned.stored(:local, "evening") == unwarned.stored(:local, "evening")
}

test "you're still warned if nothing can be saved" {
  tab = arrive(2)
  tab.set_storage_full(true)
  tab.click(warn_me)
  tab.click("Dim the lights")
  play(tab, "....")
  expect warned_of(tab) == all_four
}

test "the help explains the warning's sign" {
  tab = arrive(2)
  tab.click("How to play")
  expect tab.has_text(css("dialog .warnings"), "marks each gesture that might be too much")
  expect tab.count(css("dialog .warnings svg")) == 1
}
