// Page tests for everything after the credits.
import test_tabs { css, role }
import ./visitor {
  begin, hand_taken, heights, in_row, last_straw, near_miss, overstep, play, say, sureness_around,
  walk_home,
}
import ./words/their_thoughts

with test_tabs

test "outside, you're reminded of what you saw" {
  tab = begin(2)
  play(tab, near_miss)
  expect tab.texts(css(".evidence")) == [
    "Indy made 16 gestures, 9 of which neither the film nor habit explains. They returned 11 of yours, and never drew away.",
  ]
  say(tab, "Just say goodnight")
  expect tab.is_visible("They Ask First") and tab.count(css(".spacing-close")) == 1
}

test "a hand that you take in the film is still held on the way home" {
  tab = begin(2)
  play(tab, hand_taken)
  expect tab.count(css(".spacing-hand_in_hand")) == 1
  say(tab, "Ask for a second date")
  expect tab.is_visible("The Long Way Home") and tab.count(css(".spacing-hand_in_hand")) == 1
}

test "a friend says no kindly" {
  tab = begin(4)
  play(tab, overstep)
  expect tab.texts(css(".evidence")) == [
    "Jules made 7 gestures, 0 of which neither the film nor habit explains. They returned 0 of yours, and drew away once.",
  ]
  say(tab, "Ask for a second date")
  expect tab.is_visible("A Kind No")
}

test "someone who draws away in the last shot stays away outside" {
  tab = begin(each(2, 4))
  play(tab, last_straw)
  expect tab.count(css(".spacing-apart")) == 1
  say(tab, each("Ask for a second date", "Offer to be friends", "Just say goodnight"))
  expect tab.is_visible("Room to Breathe") and tab.count(css(".spacing-apart")) == 1
}

test "late keys and taps say nothing for you" {
  tab = begin(2)
  play(tab, near_miss + "123")
  tab.press("enter")
  expect tab.is_visible("The film is over, and so are your excuses.")
  expect tab.count(css(".partings button:disabled")) == 3
}

test "the walk home sets both monologues side by side, shot by shot" {
  set_time_limit(120s)
  tab = begin(4)
  play(tab, overstep)
  expect tab.count(css(".thoughts")) == 0
  say(tab, "Offer to be friends")
  expect tab.count(css("li .yours p")) == 20 and tab.count(css("li .theirs p")) == 20
  expect tab.texts(css(".shot strong"))[..5]
    == ["A dull stretch", "Suspense", "A fright", "Silence", "A joke"]
  expect tab.texts(css(".yours .deed"))
    == ["Leaned in · proves little", "Leaned in · says a great deal", "Gave them room"]
  expect tab.texts(css(".theirs .deed"))[0] == "Leaned in, and meant nothing by it"
  expect tab.count(css(".meant")) == 0 and tab.texts(css(".answer")) == ["Drew away"]
  expect tab.texts(css(".event")) == [
    "You were frightened together (+1)",
    "It was too much, too soon (−3)",
    "You gave them room (+1)",
  ]
  expect in_row(tab, 4, ".yours p").contains("lean")
  expect their_thoughts.reacting(:drew_away, :friendly, :friendly).has(in_row(tab, 4, ".theirs p"))

  tab.resize(each(1280, 390), 800)
  (yours, theirs) =
    (tab.bounding_boxes(css("li .yours"))[3], tab.bounding_boxes(css("li .theirs"))[3])
  expect yours.y == theirs.y and yours.x + yours.width <= theirs.x
}

test "each row of the monologues has its shot's number" {
  tab = walk_home(2, hand_taken, parting: "Ask for a second date")
  expect tab.texts(css(".shot b")) == List.filled_by(20, at => "Shot {at + 1}")
  expect tab.texts(css(".shot > span"))[3..5] == ["Shot 4 · A fright", "Shot 5 · Silence"]
}

test "an admirer's side shows which gestures they meant" {
  tab = walk_home(2, near_miss)
  expect in_row(tab, 17, ".theirs .deed") == "Opened a hand, and meant it | Returned your gesture"
  expect in_row(tab, 18, ".theirs .deed")
    == "Reached for popcorn, and meant nothing by it | Returned your gesture"
}

test "popcorn is no answer to an open hand, as the help says" {
  tab = begin(2)
  tab.click("How to play")
  expect tab.has_text(role(:dialog), "A gesture that they put down to the film lets it drop")
  tab.click("Back to my seat")
  play(tab, "1144.334.31234342...")
  say(tab, "Ask for a second date")
  expect tab.texts(css(".ending h2")) == ["Out of the Blue"]
  expect in_row(tab, 17, ".event") == "They took a risk, and you let it drop (−1)"
  thought = in_row(tab, 17, ".theirs p")
  expect their_thoughts.unanswered(:great_deal).any(line => thought.ends_with(line))
}

test "holding hands, a squeeze in a fright isn't doubted" {
  tab = begin(12)
  play(tab, "322.444435")
  tab.click("Squeeze their hand")
  expect tab.texts(css(".scene, .opening")) == ["A fright", "Ari is still holding your hand."]
  expect not tab.has_text(css(".outcome"), "film")
  play(tab, "..........")
  say(tab, "Just say goodnight")
  row = in_row(tab, 11, "> div")
  for doubt in ["That's my story", "No harm done", "Do that again", "proves little"] {
    expect not row.contains(doubt)
  }

  expect sureness_around(tab, 11) == [75, 75]
}

test "the charts follow their feelings, and how sure they were" {
  tab = walk_home(4, overstep, parting: "Offer to be friends")
  expect tab.texts(css(".reveal h3"))
    == ["Jules arrived friendly, and left that way.", "Jules half suspected that you liked them."]

  // Their warmth goes 1, 2, -1, 0, on a scale where 16 is at a height of 6 and -1 is at 126.
  expect heights(tab, ".feelings")
    == ["111.9", "111.9", "111.9", "104.8", "126.0"] + List<Text>.filled(16, "118.9")

  // A lean counts for 3 in the fright and 15 in the silence, where 100 is at 6 and 0 is at 126.
  expect heights(tab, ".sureness")
    == ["126.0", "126.0", "126.0", "122.4"] + List<Text>.filled(17, "104.4")
}

test "a glance in silence that makes them draw away doesn't leave them with no idea" {
  tab = walk_home(4, "...1")
  expect tab.texts(css(".yours .deed, .answer")) == ["Glanced · says a great deal", "Drew away"]
  expect tab.texts(css(".sureness h3")) == ["Jules half suspected that you liked them."]
}

test "if you hide behind one fright, they have no idea" {
  tab = walk_home(2, "...3")
  expect tab.texts(css(".sureness h3")) == ["Indy had no idea that you liked them."]
}

test "someone who knew that you meant a gesture isn't said to have had no idea" {
  tab = walk_home(2, "..1")
  expect in_row(tab, 3, ".answer") == "Returned your gesture"
  expect tab.texts(css(".sureness h3")) == ["Indy was left doubting that you liked them."]
}

test "the reveal says when their feelings have changed" {
  tab = walk_home(2, "....3")
  expect tab.texts(css(".feelings h3")) == ["Indy arrived smitten, and left curious."]
}

test "reliving an evening starts it afresh, and it goes the same way" {
  tab = walk_home(2, hand_taken)
  thoughts = tab.texts(css(".thoughts p"))
  tab.click("Relive this one")
  expect tab.count(css(".posture-upright.hand-lap")) == 2 and tab.is_focused("Dim the lights")
  tab.click("Dim the lights")
  expect tab.is_visible("Shot 1 of 20") and tab.is_enabled("Use the armrest")
  play(tab, hand_taken)
  say(tab, "Just say goodnight")
  expect tab.texts(css(".thoughts p")) == thoughts and tab.is_visible("1 of 13 endings found")
}

test "another evening is a new one, and the endings that you've found are kept" {
  tab = walk_home(4, overstep, parting: "Offer to be friends")
  tab.click("Another evening")
  title = tab.texts(css(".title-card h2"))
  expect not tab.address().ends_with("ticket=4")
  tab.reload()
  expect tab.texts(css(".title-card h2")) == title

  tab.visit("/?ticket=2")
  tab.reload()
  tab.click("Dim the lights")
  play(tab, near_miss)
  say(tab, "Ask for a second date")
  expect tab.texts(css(".found")) == ["A Second Date", "A Film Club of Two"]
  expect tab.is_visible("2 of 13 endings found")
}

test "the link that you copy is to this evening" {
  tab = walk_home(4, overstep, parting: "Offer to be friends")
  tab.click("Copy a link to it")
  expect (tab.copied() else "").ends_with("/?ticket=4")
  expect tab.is_visible("Copied. See if a friend does any better.")
}

test "you still get your ending if nothing can be saved" {
  tab = begin(4)
  tab.set_storage_full(true)
  play(tab, overstep)
  say(tab, "Offer to be friends")
  expect tab.texts(css(".ending h2")) == ["A Film Club of Two"]
}
