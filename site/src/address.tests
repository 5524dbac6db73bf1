// The address names the evening, so that it can be shared or come back to.
import test_tabs { css }
import ./visitor { begin, overstep, play, say }

with test_tabs

const to_the_thoughts = "Hear what you were both thinking ↓"

test "going back to a ticket's address gives that ticket's evening" {
  tab = begin(2)
  play(tab, overstep)
  say(tab, "Just say goodnight")
  tab.click(to_the_thoughts)
  tab.click("Another evening")
  tab.back()
  expect tab.address() == "/?ticket=2"
  expect tab.texts(css(".title-card h2")) == ["A Summer with the Crimson Ghost"]
}
