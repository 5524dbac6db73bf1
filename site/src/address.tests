// The address names the evening, so that it can be shared or come back to.
import random
import test_tabs { BrowserTab, css }
import ./rules/evening
import ./visitor { overstep, play, say, walk_home }

with test_tabs

const to_the_thoughts = "Hear what you were both thinking ↓"

test "going back to a ticket's address gives that ticket's evening" {
  tab = walk_home(2, overstep)
  tab.click(to_the_thoughts)
  tab.click("Another evening")
  tab.back()
  expect tab.address() == "/?ticket=2"
  expect tab.texts(css(".title-card h2")) == ["A Summer with the Crimson Ghost"]
}

test "going back from the monologues keeps the walk home" {
  tab = walk_home(2, overstep)
  tab.click(to_the_thoughts)
  tab.back()
  expect tab.count(css(".thoughts")) == 1
}

fn finish_the_evening(tab: BrowserTab) {
  if tab.count(css(".thoughts")) == 1 { return }
  tab.click("Dim the lights")
  play(tab, overstep)
  say(tab, "Just say goodnight")
}

fn expect_the_evening_in_the_address(tab: BrowserTab) {
  digits = tab.address().cut('#').0.cut('=').1 else ""
  ticket = digits.to_int() else panic("the address has no ticket")
  if tab.count(css(".thoughts")) == 1 {
    expect tab.has_text(css(".encore p"), "Ticket {ticket} always")
  } else {
    expect tab.texts(css(".title-card h2")) == [evening.for_ticket(ticket).film.title]
  }
}

test "however you move through the history, the page has the evening that the address names" {
  set_time_limit(120s)
  var rng = random.new(each(1..=6))
  tab = walk_home(2, overstep)

  // This makes a history of two steps, and the test stays within those.
  tab.click(to_the_thoughts)
  var is_at_the_latest = true
  for _ in 0..6 {
    if rng.chance(0.5) {
      finish_the_evening(tab)
      tab.click(if rng.chance(0.7) { "Another evening" } else { "Relive this one" })
    } else {
      if is_at_the_latest { tab.back() } else { tab.forward() }
      is_at_the_latest = not is_at_the_latest
    }

    expect_the_evening_in_the_address(tab)
  }
}
