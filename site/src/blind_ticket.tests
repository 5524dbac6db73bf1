// Getting to a blind date, and staying on it.
import test_tabs { BrowserTab, css, open_blank_tab, open_tab }
import ./rules/companion { Habit }
import ./visitor {
  answer, arrive, begin, companion_shown, overstep, play, say, shot, sitting_still, walk_home,
}

with test_tabs

const choice = "Make it a blind date"

fn is_in_a_blind_lobby(tab: BrowserTab) -> Bool {
  tab.is_checked(choice) and tab.address().ends_with("&blind=1")
}

fn names_a_habit(tab: BrowserTab) -> Bool {
  screen = tab.screen()
  screen.contains("their habit") or Habit.all.any(habit => screen.contains(habit.tip))
}

test "the lobby offers a blind date with the same film and someone else, by keyboard too" {
  tab = arrive(2)
  expect names_a_habit(tab) and not tab.is_checked(choice)
  hair = tab.attribute(css(".them .head > path:first-child"), "d")
  tab.press_in(choice, "space")
  expect tab.address() == "/?ticket=2&blind=1" and tab.is_focused(choice)
  expect tab.attribute(css(".them .head > path:first-child"), "d") != hair
  tab.reload()
  expect is_in_a_blind_lobby(tab) and not names_a_habit(tab)
  expect companion_shown(tab) == "Noor" and tab.is_visible("A Summer with the Crimson Ghost")
  tab.click(choice)
  expect tab.address() == "/?ticket=2" and companion_shown(tab) == "Indy"
}

test "an address that's blind but has no ticket gets some blind date" {
  tab = open_tab("/?blind=1")
  tab.click("Turn the sound off")
  expect tab.is_checked(choice)
  tab.click("Dim the lights")
  expect tab.address().starts_with("/?ticket=") and tab.address().ends_with("&blind=1")
}

test "no caption names their habit" {
  tab = begin(2, is_blind: true)
  var leans = 0
  for _ in 0..20 {
    expect not names_a_habit(tab)
    if tab.has_text(css(".opening"), "Noor leans your way.") { leans += 1 }
    tab.press("right")
  }

  expect leans > 0
}

test "a reload and a second tab stay blind, and the ordinary ticket is a different evening" {
  tab = begin(2, is_blind: true)
  play(tab, "1..")
  tab.reload()
  expect shot(tab) == "Shot 4 of 20" and companion_shown(tab) == "Noor"
  second = open_tab("/?ticket=2&blind=1")
  ordinary = open_tab("/?ticket=2")
  play(second, ".")
  expect shot(tab) == "Shot 5 of 20" and companion_shown(second) == "Noor"
  expect not ordinary.is_checked(choice) and companion_shown(ordinary) == "Indy"

  // The browser still keeps just one evening.
  ordinary.click("Dim the lights")
  expect shot(tab) == "Shot 5 of 20"
  tab.reload()
  expect is_in_a_blind_lobby(tab)
}

test "choosing the blind date that's kept returns to it, so no gesture is taken back" {
  first = begin(2, is_blind: true)
  play(first, "1..")
  second = open_tab("/?ticket=2")
  second.click(choice)
  expect shot(second) == "Shot 4 of 20" and second.is_focused("Just watch")
}

test "an ordinary walk home suggests a blind date, and Back leads out of it" {
  tab = walk_home(4, overstep, parting: "Offer to be friends")
  tab.click("Hear what you were both thinking ↓")
  tab.click("Try a blind date")
  expect is_in_a_blind_lobby(tab) and tab.is_focused("Dim the lights")
  tab.back()
  expect not tab.is_checked(choice) and companion_shown(tab) == "Jules"
  tab.forward()
  expect is_in_a_blind_lobby(tab)
}

test "a copied link, another evening and reliving this one all stay blind" {
  tab = begin(2, is_blind: true)
  play(tab, sitting_still)
  answer(tab, ["smitten", "meant", "meant", "meant"])
  say(tab, "Just say goodnight")
  expect not tab.is_visible("Try a blind date")
  tab.click("Copy a link to it")
  expect (tab.copied() else "").ends_with("/?ticket=2&blind=1")
  (button, is_the_same) = each(("Relive this one", true), ("Another evening", false))
  tab.click(button)
  expect is_in_a_blind_lobby(tab) and (tab.address() == "/?ticket=2&blind=1") == is_the_same
}

// This is ticket 2 after the keys 1144.334.3123434, as the page saved it before blind dates.
const old_evening = `{"ticket":2,"diary":{"shots":["glance","glance","rest","linger",null,"lean","lean","rest",null,"lean","glance","popcorn","lean","rest","lean","linger"]}}`

test "a save that doesn't say whether it's blind opens as an ordinary date" {
  tab = open_blank_tab()
  tab.store(:local, "keepsakes", `{"endings":["kind_no"],"look":-7,"is_muted":true}`)
  tab.store(:local, "evening", old_evening)
  tab.visit("/?ticket=2&blind=1")
  expect is_in_a_blind_lobby(tab)
  tab.visit("/?ticket=2")
  expect shot(tab) == "Shot 17 of 20" and companion_shown(tab) == "Indy"
  play(tab, "5..3")
  expect tab.count(css(".evidence")) == 1 and tab.count(css("input")) == 0
  say(tab, "Ask for a second date")
  expect tab.texts(css(".found")) == ["The Long Way Home", "A Kind No"]
}

test "the help explains the manners and lists the habits, the same whoever you're with" {
  tab = begin(2, is_blind: true)
  tab.click("How to play")
  expect tab.texts(css(".manners strong")) == ["straightforward:", "affectionate:", "guarded:"]
  expect tab.texts(css(".habits strong"))
    == ["reaching for popcorn:", "leaning:", "taking the armrest:", "glancing:"]
  expect tab.has_text(css(".manners"), "Even as a friend, they return every hint")
  help = tab.texts(css("dialog"))
  tab.visit("/?ticket=6&blind=1")
  tab.click("How to play")
  expect tab.texts(css("dialog")) == help
}
