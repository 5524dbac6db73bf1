// Plays random evenings on the page and by the rules together, and compares them at every step.
import test_tabs { BrowserTab, css }
import ./rules/beat { Beat }
import ./rules/ending { Parting }
import ./rules/evening { Evening }
import ./rules/gestures { Gesture, excuse, says }
import ./rules/helpers { fresh_evening, gestures_by_key, random_keys }
import ./rules/mind { Feeling, Manner }
import ./rules/pose { Pose }
import ./rules/sight
import ./rules/warnings
import ./visitor { answer, begin, hand_taken, say, warned_of }
import ./words/monologues
import ./words/narration

with test_tabs

fn is_drawn(tab: BrowserTab, who: Str, pose: Pose) -> Bool {
  tab.count(css("{who} .posture-{pose.posture.name}.hand-{pose.hand.name}")) == 1
    and tab.count(css("{who} .looking")) == (if pose.is_looking { 1 } else { 0 })
}

fn names_a_feeling(tab: BrowserTab) -> Bool {
  screen = tab.screen()
  Feeling.all.any(feeling => screen.contains(feeling.name))
}

fn names_a_manner(tab: BrowserTab) -> Bool {
  screen = tab.screen()
  Manner.all.any(manner => screen.contains(manner.name))
}

fn expect_the_shot(tab: BrowserTab, date: Evening) {
  seen = sight.of(date)
  expect tab.texts(css(".scene, .subtitle")) == [date.now.scene.label, date.shot().subtitle]
  expect is_drawn(tab, ".you", date.yours) and is_drawn(tab, ".them", date.theirs)

  var caption: List<Text> = [narration.opening(seen)]
  if date.now.their_gesture() is some(theirs) {
    caption[0].add(" {excuse(theirs, date.now.scene).label}")
    if theirs == date.companion.habit.gesture and not date.is_blind {
      caption[0].add(" their habit")
    }
  }

  if date.now.move is some(move) { caption.push(narration.outcome(seen, move)) }
  expect tab.texts(css(".caption p")) == caption

  open = gestures_by_key(date).filter(gesture => date.obstacle(gesture) is none)
  expect tab.texts(css(".choice:enabled strong"))
    == open.map(gesture => Text(narration.label(gesture, seen)))
  expect tab.count(css(".them .head.uneasy")) == (if date.is_away() { 1 } else { 0 })
  expect not names_a_feeling(tab) and not names_a_manner(tab)
  if date.now.move is none and not date.is_away() { expect_the_stakes(tab, date, open) }
}

// Each button tells you the excuse that your gesture will really be weighed against.
fn expect_the_stakes(tab: BrowserTab, date: Evening, open: [Gesture]) {
  scene = date.now.scene
  expect tab.texts(css(".choice:enabled .says"))
    == open.map(gesture => Text(narration.message(gesture, says(gesture, scene))))
  expect tab.count(css(".choice:enabled .cost svg")) == open.sum(gesture => date.nerve_for(gesture))
  if not date.is_holding_hands() {
    expect tab.texts(css(".choice:enabled .alibi"))
      == open.map(gesture => Text(narration.alibi(gesture, scene)))
  }
}

fn expect_the_corner(tab: BrowserTab, date: Evening) {
  expect tab.count(css(".them .head.uneasy")) == (if date.is_away() { 1 } else { 0 })
  expect tab.count(css(".them .head.calm.looking")) == (if date.is_away() { 0 } else { 1 })
  expect tab.count(css(".them .looking")) == (if date.is_away() { 0 } else { 1 })
  expect not names_a_manner(tab)
  if not date.is_blind {
    expect not names_a_feeling(tab)
    return
  }

  // No feeling is named more than another, and no answer is chosen for you.
  screen = tab.screen()
  expect Set.of(Feeling.all.map(feeling => screen.split_text(feeling.name).list().size)).size == 1
  expect tab.count(css("input:checked")) == 0
  expect tab.texts(css(".recalled small"))
    == doubtful_shots(date).map(at => date.film.shots[at].subtitle)
}

// The first three shots in which they made a gesture with less than a perfect excuse.
fn doubtful_shots(date: Evening) -> List<Int> {
  beats = date.beats()
  var shots = List.filled_by(20, at => at).filter(at => {
    beats[at].signal is some(signal) and excuse(signal.gesture, beats[at].scene) != :perfect
  })

  shots.truncate(3)
  shots
}

// You said that they were curious, and meant everything.
fn expect_the_marks(tab: BrowserTab, date: Evening) {
  are_right = [date.feeling() == :curious]
    + doubtful_shots(date).map(at => date.beats()[at].signal?.is_meant == some(true))
  expect tab.texts(css(".verdict b")).map(word => word == "Right.") == are_right
  expect tab.texts(css(".marks h3"))
    == ["You read {are_right.count(it => it)} of {are_right.size} right"]

  // Each gesture that's marked can be found in the monologues by its shot's number.
  rows = tab.texts(css(".shot > span"))
  expect tab.texts(css(".recalled b")) == doubtful_shots(date).map(at => rows[at])
  expect names_a_manner(tab) and tab.has_text(css(".manner"), date.companion.manner.name)
  expect tab.has_text(css(".habit"), date.companion.habit.tip)
}

table backstory(arrived: Feeling, is_blind: Bool) -> Str {
  :friendly | _     => "two friends seeing a film"
  :curious  | _     => "came to find out"
  :smitten  | false => "liked you for months"
  :smitten  | true  => "since you said hello"
}

fn verdict(date: Evening) -> Str {
  gave_nothing_away = date.beats().all(beat => {
    beat.sureness < 15
      and (beat.your_gesture() is none | some(:sit_back) or beat.move?.reaction == some(:excused))
  })

  match date.now.sureness {
    0..=14 => if gave_nothing_away { "had no idea" } else { "was left doubting" }
    15..=59 => "half suspected"
    else => "was sure"
  }
}

fn is_a_squeeze(gesture: Gesture, beat: Beat) -> Bool {
  gesture == :linger and beat.presence == :hand_in_hand
}

fn expect_the_walk_home(tab: BrowserTab, date: Evening, parting: Parting) {
  outcome = ending.of(date, parting)
  expect tab.texts(css(".ending h2, .ending .story")) == [outcome.title, ending.story(outcome)]

  left = if date.feeling() == date.companion.arrived { "that way" } else { date.feeling().name }
  expect names_a_feeling(tab)
    and tab.texts(css(".feelings h3"))
      == ["{date.companion.name} arrived {date.companion.arrived.name}, and left {left}."]
  expect tab.has_text(css(".feelings p"), backstory(date.companion.arrived, date.is_blind))
  expect tab.texts(css(".sureness h3"))
    == ["{date.companion.name} {verdict(date)} that you liked them."]

  exchanges = monologues.of(date)
  expect tab.texts(css("li .yours p")) == exchanges.map(exchange => exchange.yours.join(" "))
  expect tab.texts(css("li .theirs p")) == exchanges.map(exchange => exchange.theirs.join(" "))

  beats = date.beats()
  expect tab.texts(css(".theirs .deed:not(.answer)")).map(deed => deed.ends_with("meant it"))
    == beats.filter_map(beat => beat.signal?.is_meant)

  // Hand in hand, the film calls it a squeeze when a hand stays, and so must the row.
  expect tab.texts(css(".yours .deed")).map(deed => deed.starts_with("Squeezed their hand"))
    == beats.filter_map(beat => beat.your_gesture().map(gesture => is_a_squeeze(gesture, beat)))
  expect tab.texts(css(".theirs .deed:not(.answer)"))
      .map(deed => deed.starts_with("Squeezed your hand"))
    == beats.filter_map(beat => beat.their_gesture().map(gesture => is_a_squeeze(gesture, beat)))
  expect tab.texts(css(".event")).map(event => Text(event.cut_text(" (").0))
    == beats.filter_map(beat => beat.event).map(event => Text(event.story))
}

// The labels of the buttons that the rules warn of as this shot begins.
fn labels_to_warn_of(date: Evening) -> List<Text> {
  seen = sight.of(date)
  gestures_by_key(date)
    .filter(gesture => warnings.applies(seen, gesture))
    .map(gesture => Text(narration.label(gesture, seen)))
}

// `keys` has one for each shot, and a dot sits the shot out.
fn play_both(
  ticket: Int,
  keys: Str,
  parting: Parting,
  reloads: Bool = false,
  is_blind: Bool = false,
  is_warned: Bool = false,
) {
  tab = begin(ticket, is_blind: is_blind, is_warned: is_warned)
  tab.press("p")
  var date = fresh_evening(ticket, is_blind)
  for key in keys.chars {
    if reloads { tab.reload() }
    expect_the_shot(tab, date)
    labels: List<Text> = if is_warned { labels_to_warn_of(date) } else { [] }
    expect warned_of(tab) == labels
    if key.to_digit(10) is some(digit) {
      tab.press("{key}")
      date.act(gestures_by_key(date)[digit - 1])
      if reloads { tab.reload() }
      expect_the_shot(tab, date)
      expect warned_of(tab) == labels
    }

    tab.press("right")
    date.advance()
  }

  expect date.is_over
  if reloads { tab.reload() }
  expect_the_corner(tab, date)
  if is_blind {
    answer(tab, ["curious", "meant", "meant", "meant"][..1 + doubtful_shots(date).size])
  }

  say(tab, parting.label)
  if reloads { tab.reload() }
  expect_the_walk_home(tab, date, parting)
  if is_blind { expect_the_marks(tab, date) }
}

// An evening takes about a second, so this plays thirty, where parameters would draw hundreds.
test "the page shows what the rules say, and names no feeling until the walk home" {
  set_time_limit(120s)
  ticket = each(1..=30)
  play_both(ticket, random_keys(ticket, 2), Parting.all[ticket % 3])
}

// Random keys are too clumsy to get this far.
test "the page follows the rules when you end up hand in hand" {
  (ticket, keys) =
    each((2, hand_taken), (12, "322.4444354.4.41.4.6"), (43608, "112.33432411353.341."))
  play_both(ticket, keys, :goodnight)
}

test "the page follows the rules when the page is reloaded after every step" {
  set_time_limit(120s)
  ticket = each(1..=3)
  play_both(ticket, random_keys(ticket, 3), Parting.all[ticket % 3], reloads: true)
}

// These tickets have every feeling, habit and manner between them.
test "the page follows the rules on a blind date, and names no habit or manner either" {
  set_time_limit(120s)
  ticket = each(1..=14)
  keys = random_keys(ticket, 4, among: ".1234")
  play_both(ticket, keys, Parting.all[ticket % 3], reloads: ticket == 3, is_blind: true)
}

// The rules' side of this knows nothing of the checkbox, so it also shows that nothing else
// changes.
test "the page follows the rules with the warnings on, and warns of what the rules do" {
  set_time_limit(120s)
  ticket = each(1..=8)
  keys = random_keys(ticket, 5)
  play_both(ticket, keys, Parting.all[ticket % 3], is_blind: ticket % 2 == 0, is_warned: true)
}
