// The browser keeps the latest evening, and its address leads back to it.
import test_tabs { BrowserTab, css, open_blank_tab, open_tab, role, wait }
import ./visitor { begin, hand_taken, overstep, play, say, shot, walk_home }

with test_tabs

fn is_in_the_lobby(tab: BrowserTab) -> Bool { tab.count(css("#begin")) == 1 }

test "a reload returns to the same shot and gesture, to the corner, or to the walk home" {
  unbroken = walk_home(2, hand_taken, parting: "Ask for a second date")
  thoughts = unbroken.texts(css(".thoughts li"))
  unbroken.click("Relive this one")
  unbroken.close()

  tab = open_tab("/?ticket=2")
  tab.set_frame_rate(4)
  tab.click("Dim the lights")
  play(tab, "1144.334.3123434")
  tab.click("Take their hand")
  tab.reload()
  wait(30s)
  expect shot(tab) == "Shot 17 of 20" and tab.is_visible("The film waits for you")
  expect tab.count(css(".seats.holding")) == 1 and tab.count(css(".choice:enabled")) == 0
  expect tab.texts(css(".made strong")) == ["Take their hand"]

  // This key would let go, if a second gesture were allowed.
  play(tab, "6..3")
  tab.reload()
  expect tab.is_visible("The film is over, and so are your excuses.")
  say(tab, "Ask for a second date")
  tab.reload()
  expect tab.is_visible("The Long Way Home") and tab.texts(css(".thoughts li")) == thoughts

  tab.click("Relive this one")
  expect not tab.is_checked("The film waits for me")
  tab.reload()
  expect is_in_the_lobby(tab)
}

test "an evening with no ticket gets one when the lights are dimmed" {
  tab = open_tab("/")
  tab.click("Turn the sound off")
  tab.click("Dim the lights")
  address = tab.address()
  expect address.starts_with("/?ticket=") and tab.is_focused("Just watch")
  play(tab, "...")
  before = tab.texts(css(".subtitle, .name, .caption"))
  tab.reload()
  expect shot(tab) == "Shot 4 of 20" and tab.texts(css(".subtitle, .name, .caption")) == before

  // Looking into a lobby doesn't lose it.
  tab.visit(each("/", "/?ticket=soon", "/?ticket=2"))
  expect is_in_the_lobby(tab)
  tab.visit(address)
  expect shot(tab) == "Shot 4 of 20"
}

test "a resumed film rolls on when you let it" {
  tab = begin(2)
  tab.set_frame_rate(10)
  tab.reload()
  expect shot(tab) == "Shot 1 of 20"
  play(tab, ".")
  tab.click("Let the film roll")
  wait(9s)
  tab.reload()
  expect shot(tab) == "Shot 3 of 20"
}

test "a film that's resumed with the sound on plays without an error" {
  set_time_limit(120s)
  tab = open_tab("/?ticket=2")
  tab.click("Dim the lights")
  tab.reload()
  play(tab, "1..")
  expect shot(tab) == "Shot 4 of 20" and tab.count(role(:alert)) == 0
}

test "another evening discards the kept one" {
  tab = begin(4)
  tab.set_storage_full(each(false, true))
  play(tab, overstep)
  say(tab, "Offer to be friends")
  tab.click("Hear what you were both thinking ↓")
  tab.click("Another evening")
  tab.back()
  expect is_in_the_lobby(tab)
  tab.visit("/?ticket=4")
  expect is_in_the_lobby(tab)
}

test "Back and Forward return to the kept evening too" {
  tab = walk_home(4, overstep, parting: "Offer to be friends")
  tab.click("Hear what you were both thinking ↓")
  tab.click("Another evening")
  tab.click("Dim the lights")
  play(tab, "..")
  tab.back()
  expect is_in_the_lobby(tab)
  tab.forward()
  expect shot(tab) == "Shot 3 of 20" and tab.is_visible("The film waits for you")
}

test "of two tabs on different evenings, the one that was played last is kept" {
  first = begin(2)
  second = open_tab("/?ticket=4")
  second.click("Dim the lights")
  play(second, "...")
  play(first, ".")
  expect shot(second) == "Shot 4 of 20"
  second.reload()
  first.reload()
  expect is_in_the_lobby(second) and shot(first) == "Shot 2 of 20"
}

test "a second tab on the same evening can't take back a gesture" {
  first = begin(4)
  play(first, "...")
  second = open_tab("/?ticket=4")
  first.press("3")
  play(second, "2")
  first.reload()
  for tab in [first, second] {
    expect shot(tab) == "Shot 5 of 20" and tab.count(css(".them .posture-away")) == 1
  }
}

const old_keepsakes = `{"endings":["kind_no"],"look":-7,"is_muted":true}`

test "a save that can't be read opens a lobby, and costs none of the keepsakes" {
  tab = open_blank_tab()
  tab.store(:local, "keepsakes", old_keepsakes)
  tab.store(
    :local,
    "evening",
    each(
      "",
      "null",
      `{"ticket":4,"diary":{"shots":[null,`,
      `{"ticket":4,"diary":{}}`,
      `{"ticket":4,"diary":{"shots":["wink"]}}`,
      `{"ticket":4,"diary":{"shots":[null,null,null,"lean","lean"]}}`,
      `{"ticket":4,"diary":{"shots":[null],"parting":"ask"}}`,
    ),
  )
  tab.visit("/?ticket=4")
  tab.click("Dim the lights")
  expect tab.stored(:local, "keepsakes") == old_keepsakes and tab.is_visible("Turn the sound on")
  play(tab, overstep)
  say(tab, "Offer to be friends")
  tab.reload()
  expect tab.texts(css(".found")) == ["A Film Club of Two", "A Kind No"]
}

test "what's saved is your moves, and nothing of what they feel" {
  tab = begin(2)
  play(tab, "1.")
  tab.press("3")
  expect tab.stored(:local, "evening")
    == `{"ticket":2,"diary":{"shots":["glance",null],"gesture":"lean"},"is_blind":false}`
}

test "if a move can't be saved, you're told once, and a reload doesn't go back to before it" {
  tab = begin(4)
  play(tab, "...")
  tab.set_storage_full(true)
  play(tab, "36")
  expect shot(tab) == "Shot 6 of 20"
  expect tab.screen().split_text("can't keep the evening").list().size == 2
  tab.reload()
  expect is_in_the_lobby(tab)
}
