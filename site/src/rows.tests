// Page tests of single rows of the walk home.
import test_tabs { css }
import ./visitor { answer, begin, in_row, play, say, shot, sureness_around, walk_home }
import ./words/keywords { has_any, words_of_a_squeeze, words_of_cooling, words_of_refusal }
import ./words/their_thoughts

with test_tabs

test "someone who came hoping, and is only a friend by now, thinks of having cooled" {
  (ticket, keys, row, arrival) = each(
    (1, "44..4....42......4..", 18, "Jun arrived smitten"),
    (221, "13.4...2", 8, "Noor arrived curious"),
    (15, "165144246153.3.63642", 12, "Wren arrived curious"),
  )

  tab = walk_home(ticket, keys)
  expect tab.has_text(css(".feelings h3"), arrival)
  expect has_any(in_row(tab, row, ".theirs p"), words_of_cooling)
}

test "someone who came as a friend says nothing of having cooled" {
  tab = walk_home(4, "...3")
  expect in_row(tab, 4, ".answer") == "Drew away"
  expect not has_any(in_row(tab, 4, ".theirs p"), words_of_cooling)
}

test "their squeeze in a silence is named and thought of as one" {
  tab = walk_home(43608, "112.33432411353.341.")
  expect in_row(tab, 16, ":is(strong, .deed)") == "Silence | Squeezed your hand, and meant it"
  thought = in_row(tab, 16, ".theirs p")
  expect has_any(thought, words_of_a_squeeze) and has_any(thought, ["your hand"])
  expect not has_any(thought, ["waiting"])
}

test "your squeeze in a dull stretch is told as one, and weighs what staying put does" {
  tab = walk_home(2, "1144.334.312343454")
  expect in_row(tab, 18, "strong") == "A dull stretch"
  expect in_row(tab, 18, ".yours .deed") == "Squeezed their hand · says a great deal"
  expect has_any(in_row(tab, 18, ".yours p"), words_of_a_squeeze)
  expect in_row(tab, 18, ".answer") == "Returned your gesture"
  expect sureness_around(tab, 18) == [80, 92]
}

test "you don't think of the quiet during a joke" {
  tab = walk_home(43, "141.13.14343154")
  expect in_row(tab, 16, ":is(strong, .deed)") == "A joke | Opened a hand, and meant it"
  expect not has_any(in_row(tab, 16, ".yours p"), ["quiet", "silen"])
  expect in_row(tab, 16, ".event") == "They took a risk, and you let it drop (−1)"
}

test "neither of you takes a recoil in a fright for an answer" {
  tab = walk_home(1138, "4.6")
  expect in_row(tab, 3, ":is(strong, .yours .deed)") == "A fright | Sat back · proves little"
  expect sureness_around(tab, 3) == [6, 4]
  expect not has_any(in_row(tab, 3, "p"), words_of_refusal)
}

test "sitting back with a thin excuse may still be taken for a no" {
  tab = walk_home(15, "16")
  expect in_row(tab, 2, ".yours .deed") == "Sat back · hints at no"
  thought = in_row(tab, 2, ".theirs p")
  expect their_thoughts.reacting(:let_go, :curious, :curious).any(line => thought.ends_with(line))
}

test "sitting back from a big risk leaves it unanswered, however good the excuse" {
  tab = walk_home(51196, "4314.1331.41.6")
  expect in_row(tab, 14, ":is(strong, .yours .deed)") == "A dull stretch | Sat back · proves little"
  thought = in_row(tab, 14, ".theirs p")
  expect their_thoughts.unanswered(:great_deal).any(line => thought.ends_with(line))
  expect in_row(tab, 14, ".event") == "They took a risk, and you let it drop (−1)"
  expect sureness_around(tab, 14) == [59, 57]
}

test "letting go with a perfect excuse isn't taken for a no" {
  tab = walk_home(2, "1144.334.312343456")
  expect in_row(tab, 18, ".yours .deed") == "Sat back · proves little"
  expect not has_any(in_row(tab, 18, "p"), words_of_refusal)
  expect has_any(in_row(tab, 18, ".theirs p"), ["your hand"])
  expect tab.texts(css(".ending h2")) == ["They Ask First"]
}

test "letting go in a silence is a clear no, though it needn't cost the second date" {
  tab = begin(2)
  play(tab, "1144.334.31234345..")
  expect shot(tab) == "Shot 20 of 20" and tab.texts(css(".scene")) == ["Silence"]
  expect tab.texts(css(".choice:enabled strong"))
    == ["Steal a glance", "Lean closer", "Squeeze their hand", "Let go"]
  expect tab.texts(css("#about-linger .alibi")) == ["Because you can."]
  expect tab.texts(css("#about-sit_back .says")) == ["a clear no"]

  tab.click("Let go")
  tab.click("Next shot")
  say(tab, "Ask for a second date")
  expect tab.texts(css(".ending h2")) == ["A Second Date"]
  expect in_row(tab, 20, ".yours .deed") == "Sat back · a clear no"
  expect sureness_around(tab, 20) == [80, 70]
  expect in_row(tab, 20, ".theirs p")
    == "My shoulder has gone on ahead without me. It's drafty all of a sudden."
}

test "they think of coming back, then of their own gesture, and then of yours" {
  tab = begin(1)
  play(tab, "44..4....42......4..")
  expect tab.texts(css(".evidence")) == [
    "Jun made 3 gestures, 1 of which neither the film nor habit explains. They returned 1 of yours, and drew away 4 times.",
  ]

  say(tab, "Just say goodnight")
  expect in_row(tab, 18, ".theirs .deed") == "Glanced, and meant nothing by it | Drew away"
  expect in_row(tab, 18, ".theirs p")
    == [
      "There. No need to mention it.",
      "It gets better, I promise. Does it show on your face?",
      "Please stop. Whatever I'd hoped for, it's gone.",
    ].join(" ")
}

test "someone guarded thinks of holding back, but not when you recoil in a fright" {
  tab = begin(9, is_blind: true)
  play(tab, "..36".pad_end(20, '.'))
  answer(tab, ["smitten", "habit", "habit", "habit"])
  say(tab, "Ask for a second date")
  expect tab.texts(css(".ending h2, .marks h3, .manner b"))
    == ["Ask Me Again", "You read 4 of 4 right", "Their manner was guarded."]
  expect in_row(tab, 3, ".theirs p") == "That nearly got over the wall."
  expect in_row(tab, 4, ":is(strong, .deed)")
    == "A fright | Sat back · proves little | Leaned in, and meant it"
  expect in_row(tab, 4, ".theirs p")
    == "I'm not scared. Don't tell anyone. Flattened by a fright. It happens."
  expect in_row(tab, 5, ".theirs p") == "I'm mad about you, under strict conditions of secrecy."
}
