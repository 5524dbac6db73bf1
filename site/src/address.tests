// The address names the evening, so that it can be shared or come back to.
import random
import test_tabs { BrowserTab, css, open_tab }
import ./rules/evening
import ./visitor { arrive, companion_shown, overstep, play, say, walk_home }

with test_tabs

fn ticket_named(tab: BrowserTab) -> Int {
  digits = tab.address().cut('#').0.cut('=').1 else ""
  digits.to_int() else panic("the address has no ticket")
}

test "the highest ticket has its film, with an ordinary companion and a blind one" {
  tab = arrive(99_999)
  expect tab.texts(css(".title-card h2, .tip")) == [
    "A Summer with the Midnight Yeti",
    "Marlo skipped dinner, and will go for the popcorn whatever is on.",
  ]
  tab.visit("/?ticket=99999&blind=1")
  expect tab.is_visible("A Summer with the Midnight Yeti") and companion_shown(tab) == "Remy"
}

test "a number that's out of range gets some ticket, which is named once the lights are dimmed" {
  tab = arrive(each(0, 100_000))
  title = tab.texts(css(".title-card h2"))
  tab.click("Dim the lights")
  ticket = ticket_named(tab)
  expect 1 <= ticket <= 99_999 and title == [evening.for_ticket(ticket).film.title]
}

test "a ticket that makes no sense gets some other evening" {
  tab = open_tab("/?ticket={each("", "-3", "soon", "99999999999999999999")}")
  expect tab.is_visible("Dim the lights")
}

test "blind=0 is the ordinary date" {
  tab = open_tab("/?ticket=2&blind=0")
  expect companion_shown(tab) == "Indy" and not tab.is_checked("Make it a blind date")
}

const to_the_thoughts = "Hear what you were both thinking ↓"

test "going back to a ticket's address gives that ticket's evening" {
  tab = walk_home(2, overstep)
  tab.click(to_the_thoughts)
  tab.click("Another evening")
  tab.back()
  expect tab.address() == "/?ticket=2"
  expect tab.texts(css(".title-card h2")) == ["A Summer with the Crimson Ghost"]
}

test "going back from the monologues keeps the walk home" {
  tab = walk_home(2, overstep)
  tab.click(to_the_thoughts)
  tab.back()
  expect tab.count(css(".thoughts")) == 1
}

fn finish_the_evening(tab: BrowserTab) {
  if tab.count(css(".thoughts")) == 1 { return }
  tab.click("Dim the lights")
  play(tab, overstep)
  say(tab, "Just say goodnight")
}

fn expect_the_evening_in_the_address(tab: BrowserTab) {
  ticket = ticket_named(tab)
  if tab.count(css(".thoughts")) == 1 {
    expect tab.has_text(css(".encore p"), "Ticket {ticket} always")
  } else {
    expect tab.texts(css(".title-card h2")) == [evening.for_ticket(ticket).film.title]
  }
}

test "however you move through the history, the page has the evening that the address names" {
  set_time_limit(120s)
  var rng = random.new(each(1..=6))
  tab = walk_home(2, overstep)

  // This makes a history of two steps, and the test stays within those.
  tab.click(to_the_thoughts)
  var is_at_the_latest = true
  for _ in 0..6 {
    if rng.chance(0.5) {
      finish_the_evening(tab)
      tab.click(if rng.chance(0.7) { "Another evening" } else { "Relive this one" })
    } else {
      if is_at_the_latest { tab.back() } else { tab.forward() }
      is_at_the_latest = not is_at_the_latest
    }

    expect_the_evening_in_the_address(tab)
  }
}
