import random
import ../rules/companion { Whim }
import ../rules/gestures { Scene }
import ../rules/helpers {
  after_keys, fresh_evening, gestures_by_key, play, played_out, shy, staged, with_manner,
}
import ../rules/mind { Reaction }
import ../rules/sight
import ./keywords { cooled_words, has_any, words_of_refusal }
import ./narration

fn through_a_fright(arrived: Feeling) -> Exchange {
  var date = staged(arrived, [:dull, :fright], whims: [2])
  play(edit date, [none, none])
  of(date)[1]
}

test "the same jump looks the same to you, and only their side tells you why" {
  (friend, admirer) = (through_a_fright(:friendly), through_a_fright(:smitten))
  expect friend.yours == admirer.yours
  expect their_thoughts.by_reflex(:fright).has(friend.theirs.join("\n"))
  expect their_thoughts.meaning_it(:lean, :little).has(admirer.theirs[0])
}

test "popcorn in a fright is put down to their hunger, since no fright makes anyone reach for it" {
  var date = staged(:friendly, [:dull, :fright], whims: [5])
  play(edit date, [none, none])
  expect date.now.their_gesture() == some(:popcorn)
  expect their_thoughts.by_habit(:hungry).has(of(date)[1].theirs[0])
}

test "a thought isn't repeated while there's another to have" {
  var date = staged(:smitten, List.filled(4, Scene.silence))
  play(edit date, [none, none, none, none])
  expect Set.of(of(date).map(exchange => exchange.yours)).size == 4
  expect Set.of(of(date).map(exchange => exchange.theirs)).size == 4
}

test "both of you think something in every shot" (ticket: Int, moves: List<Gesture?>) {
  date = played_out(ticket, moves)
  exchanges = of(date)
  expect exchanges.map(exchange => exchange.shot) == date.film.shots
  expect not exchanges.any(
    exchange => exchange.yours.join("").is_blank() or exchange.theirs.join("").is_blank()
  )
}

// The claims say which list a line comes from. These tests say that the lists have the right words.
fn their_side(arrived: Feeling, scenes: List<Scene>, moves: List<Gesture?>) -> List<Text> {
  var date = staged(arrived, scenes)
  play(edit date, moves)
  of(date).map(exchange => exchange.theirs.last() else "")
}

fn idly(arrived: Feeling, scene: Scene) -> Text { their_side(arrived, [scene], [none])[0] }

test idly {
  :friendly, :silence => "It's nice, having someone to be quiet with."
  :curious, :silence  => "What are you thinking over there?"
  :smitten, :silence  => "If I move, you'll know everything."
  :friendly, :romance => "Ugh. Bring back the monster."
  :curious, :romance  => "Could that be us? Without the hat."
  :smitten, :romance  => "Don't look. Don't look. Don't look."
  :friendly, :chase   => "I bet the monster's just misunderstood."
  :curious, :chase    => "Is this a date? I ironed something."
  :smitten, :chase    => "I have no idea what this film is about."
}

fn in_answer(arrived: Feeling, gesture: Gesture, scene: Scene) -> Text {
  their_side(arrived, [scene], [gesture])[0]
}

test in_answer {
  :friendly, :lean, :fright   => "You fidget about as much as I do."
  :curious, :lean, :fright    => "Could be me. Could be the plot."
  :smitten, :lean, :fright    => "You'd have done that next to anyone, and I still went pink."
  :friendly, :lean, :romance  => "That was more than matey."
  :curious, :lean, :romance   => "Well, that's a piece of evidence."
  :smitten, :lean, :romance   => "That was on purpose! I've forgotten how to move."
  :curious, :glance, :romance => "I'll meet you halfway, and see how halfway feels."
  :smitten, :glance, :romance => "I've been wanting to do this since the trailers."
  :friendly, :lean, :silence  => "Please stop. I'd like to just watch."
  :curious, :lean, :silence   => "Too fast. I hadn't decided."
  :smitten, :lean, :silence   => "Too much, too soon. I like you, and I still need room."
}

test "a friend is glad when you sit back, and an admirer isn't" {
  expect their_side(:friendly, [:fright, :romance], [:lean, :sit_back])[1] == "Good. Elbow room."
  expect their_side(:smitten, [:fright, :romance], [:lean, :sit_back])[1]
    == "I suppose that's an answer."
}

test "their words follow their feelings as those change" {
  scenes: List<Scene> = [:romance, :silence, :silence, :silence, :romance]
  expect their_side(:smitten, scenes, [none, :lean, none, none, none]) == [
    "Don't look. Don't look. Don't look.",
    "Too much, too soon. I like you, and I still need room.",
    "Don't follow. I'll know if you follow.",
    "All right. Back to the middle.",
    "Could that be us? Without the hat.",
  ]
  expect their_side(:curious, scenes, [none, :lean, none, none, none])[2]
    == "Maybe we can be friends. It isn't what I'd hoped."
}

// All that someone who feels like this might think when idle, or in answer to a move toward them.
fn telling_lines(feeling: Feeling) -> List<Text> {
  Scene.all.flat_map(scene => their_thoughts.idling(feeling, feeling, scene))
    + [Reaction.excused, :noticed, :drew_away].flat_map(
      reaction => their_thoughts.reacting(reaction, feeling, feeling)
    )
}

test "no two feelings share a telling line" {
  (one, other) =
    each((Feeling.friendly, Feeling.curious), (:friendly, :smitten), (:curious, :smitten))
  expect not telling_lines(one).any(line => telling_lines(other).has(line))
}

const words_of_doubt: List<Text> = [
  "film", "could just", "excuse", "vouch", "story", "blam", "deni", "harm", "suspect", "wish",
  "reason", "anyone", "nobody", "probably", "free", "got away",
]

// With these they do nothing, jump, follow their habit, or mean something.
const whims_of_each_kind: List<Whim> = [97, 98, 95, 1]

// An evening whose last shot has just begun, hand in hand.
fn hand_in_hand(scene: Scene, whim: Whim) -> Evening {
  whims = List.filled(9, shy) + [whim]
  var date = staged(:smitten, List.filled(9, Scene.romance) + [scene], whims: whims)
  play(edit date, List.filled(6, some(Gesture.lean)) + [none, :rest, :offer])
  date
}

test "hand in hand, no excused gesture is told with doubt or denial" {
  (scene, gesture) =
    each((Scene.fright, Gesture.glance), (:fright, :lean), (:fright, :linger), (:joke, :glance))

  var date = hand_in_hand(scene, whims_of_each_kind[each(0..4)])
  date.act(gesture)
  move = date.now.move else panic("the gesture was refused")
  expect date.now.presence == :hand_in_hand and move.reaction == :excused

  parts = your_lines(date.now) + their_lines(date.now, :hungry, :smitten)
  for line in parts.flat_map(lines => lines) + [narration.outcome(sight.of(date), move)] {
    expect words_of_doubt.filter(word => line.lower_ascii().contains(word)) == []
  }

  // Each side has at least four thoughts about it.
  expect Set.of(your_lines(date.now).last() else []).size >= 4
  expect Set.of(their_lines(date.now, :hungry, :smitten).last() else []).size >= 4
}

const friendly_words: List<Text> = ["friend", "pal", "buddy", "chum", "sister"]

test "a friend who returns a hint is only being friendly" {
  exchanges = of(with_manner(4, :affectionate, "11...1.1.1.1"))
  for shot in [1, 2, 6, 8, 10] {
    expect their_thoughts.reacting(:returned, :friendly, :friendly)
      .has(exchanges[shot - 1].theirs.last() else "")
  }

  for line in their_thoughts.reacting(:returned, :friendly, Feeling.all[each(0..3)]) {
    expect friendly_words.any(word => line.lower_ascii().contains(word))
  }
}

test "someone who likes you is holding back while their guard is up, and only then" {
  lines = their_thoughts.not_answering(:smitten) + their_thoughts.holding_back(:smitten)
  exchanges = of(with_manner(2, :guarded, "1144.33..31234.4"))
  expect exchanges[0].theirs == ["I'm saving my answer until it's safe. It's a very big answer."]
  shots = List.filled_by(20, at => at + 1)
  expect shots.filter(shot => exchanges[shot - 1].theirs.any(line => lines.has(line)))
    == [1, 3, 5, 6, 8, 10, 13, 20]
}

test "a guarded friend has nothing to hold back" {
  var date = staged(:friendly, [:romance, :romance], manner: :guarded)
  play(edit date, [:lean, none])
  expect their_thoughts.reacting(:noticed, :friendly, :friendly).has(of(date)[0].theirs[0])
  expect their_thoughts.idling(:friendly, :friendly, :romance).has(of(date)[1].theirs[0])
}

// How many lines of a walk home have been thought already, by either of you.
fn repeats(date: Evening) -> Int {
  lines = of(date).flat_map(exchange => exchange.yours + exchange.theirs)
  lines.size - Set.of(lines).size
}

test "an evening that used to repeat eleven lines repeats none" {
  expect repeats(after_keys(2, "1144.334.31234345..3")) == 0
}

type Style = any_key | sitting_still | copying | hiding | hinting | never_still

fn choose(date: Evening, style: Style, edit rng: random.Rng) -> Gesture? {
  open = Gesture.all.filter(gesture => date.obstacle(gesture) is none)
  toward = open.filter(gesture => gesture != :sit_back)
  match style {
    :any_key => gestures_by_key(date).get(rng.below(7))
    :sitting_still => none
    :copying => date.now.their_gesture()
    :hiding => rng.choice(toward.filter(gesture => says(gesture, date.now.scene) == :little))
    :hinting => rng.choice(toward.filter(gesture => says(gesture, date.now.scene) != :great_deal))
    :never_still => rng.choice(open)
  }
}

// The rule asks for fewer than two, so this leaves room for styles that aren't here.
test "in each style of play, and on either kind of date, an evening averages less than one repeat" {
  set_time_limit(120s)
  (style, is_blind) = (Style.all[each(0..6)], each(false, true))
  var rng = random.new(1)
  var total = 0
  for ticket in 1..=100 {
    var date = fresh_evening(ticket, is_blind)
    while not date.is_over { play(edit date, [choose(date, style, edit rng)]) }
    total += repeats(date)
  }

  expect total < 100
}

// A walk home shows only one line of each list, so the tests below search the whole of every list
// that a shot could draw on.
data Occasion { beat: Beat, arrived: Feeling, habit: Habit }

fn Occasion.theirs(self) -> Choices { their_lines(@beat, @habit, @arrived) }

fn Occasion.all_lines(self) -> List<Text> {
  (your_lines(@beat) + @theirs()).flat_map(lines => lines)
}

// Evenings in every style of play, on both kinds of date.
fn varied_evenings() -> List<Evening> {
  var rng = random.new(2)
  var evenings = List<Evening>()
  for ticket in 1..=3000 {
    var date = fresh_evening(ticket, rng.chance(0.5))
    while not date.is_over {
      play(edit date, [choose(date, Style.all[ticket % 6], edit rng)])
    }

    evenings.push(date)
  }

  evenings
}

// Varied play seldom gets as far as holding hands, so these go on from there in every way.
fn evenings_hand_in_hand() -> List<Evening> {
  var evenings = List<Evening>()
  for scene in Scene.all {
    for whim in whims_of_each_kind {
      for move in [none] + Gesture.all.map(gesture => some(gesture)) {
        var date = hand_in_hand(scene, whim)
        play(edit date, [move])
        evenings.push(date)
      }
    }
  }

  evenings
}

// The different shots of all those evenings.
fn occasions() -> List<Occasion> {
  var found = Set<Occasion>()
  for date in varied_evenings() + evenings_hand_in_hand() {
    guest = date.companion
    for beat in date.beats() {
      found.add(Occasion {
        beat: Beat { ..beat, sureness: 0, event: none },
        arrived: guest.arrived,
        habit: if beat.signal?.is_meant == some(false) { guest.habit } else { :hungry },
      })
    }
  }

  var listed = List<Occasion>()
  for occasion in found { listed.push(occasion) }
  listed
}

test "whatever someone who has cooled thinks because they're a friend now, looks back on a hope" {
  set_time_limit(120s)
  var searched = 0
  for now in occasions().filter(it => it.beat.feeling == :friendly) {
    // The rest are lines that anyone might think here, such as those about their habit.
    admirer = Occasion { ..now, beat: Beat { ..now.beat, feeling: :smitten } }
    for lines in now.theirs().filter(lines => not admirer.theirs().has(lines)) {
      has_cooled = now.arrived != :friendly
      expect lines.filter(line => has_any(line, cooled_words) != has_cooled) == []
      if has_cooled { searched += 1 }
    }
  }

  expect searched > 100
}

// Words that tell how someone felt on arriving, and who may think them.
const words_of_arrival: List<(Text, List<Feeling>)> = [
  ("what i came for", [:friendly]),
  ("date date", [:friendly]),
  ("the wrong idea", [:friendly]),
  ("the right friend", [:friendly]),
  ("i ironed", [:curious]),
  ("hadn't decided", [:friendly, :curious]),
  ("still reading the menu", [:friendly, :curious]),
  ("trying the idea on", [:friendly, :curious]),
  ("since the trailers", [:smitten]),
  ("i've rehearsed", [:smitten]),
  ("changed my sweater", [:smitten]),
]

test "no thought is false to how they felt on arriving" {
  set_time_limit(120s)
  var thinkers = Map<Text, Set<Feeling>>()
  for now in occasions() {
    for line in now.all_lines() { thinkers.get_or_insert(line, Set()).add(now.arrived) }
  }

  for (words, allowed) in words_of_arrival {
    found = Feeling.all.filter(
      arrived => thinkers.any((line, who) => who.has(arrived) and has_any(line, [words]))
    )
    expect (words, found) == (words, allowed)
  }
}

const words_of_a_lone_hand: List<Text> = [
  "waiting", "lying", "alone", "left it", "leave my hand", "my hand here", "not moving",
  "haven't moved", "staying", "stay, hand", "move my hand", "move it", "hand hasn't",
]

test "hand in hand, whoever squeezes thinks of that, and no hand is waiting or lying alone" {
  set_time_limit(120s)
  var (yours, theirs) = (Set<Scene>(), Set<Scene>())
  for now in occasions() {
    beat = now.beat
    if beat.presence != :hand_in_hand {
      expect now.all_lines().filter(line => has_any(line, ["squeez"])) == []
      continue
    }

    expect now.all_lines().filter(line => has_any(line, words_of_a_lone_hand)) == []
    if beat.your_gesture() == some(:linger) {
      expect your_lines(beat)[0].filter(line => not has_any(line, ["squeez"])) == []
      yours.add(beat.scene)
    }

    if beat.their_gesture() == some(:linger) {
      expect now.theirs()[0].filter(line => not has_any(line, ["squeez"])) == []
      theirs.add(beat.scene)
    }
  }

  expect yours.size == Scene.all.size and theirs.size == Scene.all.size
}

// Words that describe what's on the screen, and the scenes that they're true of.
const words_of_scene: List<(List<Text>, List<Scene>)> = [
  (
    ["quiet", "silen", "deafening", "loudest", "hear it turn", "no cover", "no monster"],
    [:silence],
  ),
  (["scream", "scared", "frighten", "terrif", "eek,", "flinch", "jump", "with fear"], [:fright]),
  (["noise", "panic", "white knuckles"], [:fright, :chase]),
  (["the joke", "you laugh", "my laugh", "i laughed", "snort", "funny"], [:joke]),
  (["that running", "faster"], [:chase]),
  (["the door.", "that door", "about to happen"], [:suspense]),
  (["bored. popcorn", "until something happens"], [:dull]),
  (["that speech", "be us", "those two"], [:romance]),
]

test "a thought that describes the scene fits it" {
  set_time_limit(120s)
  var scenes_of = Map<Text, Set<Scene>>()
  for now in occasions() {
    for line in now.all_lines() { scenes_of.get_or_insert(line, Set()).add(now.beat.scene) }
  }

  var misfits = List<(Text, Scene)>()
  for (words, fitting) in words_of_scene {
    lines = scenes_of.keys().filter(line => has_any(line, words))
    expect not lines.is_empty()
    for line in lines {
      for scene in scenes_of[line] {
        if not fitting.has(scene) { misfits.push((line, scene)) }
      }
    }
  }

  expect misfits == []
}

test "a perfect excuse for sitting back is never thought of as it would be with none" {
  set_time_limit(120s)
  var kinds = Set<(Bool, Bool)>()
  for now in occasions().filter(it => it.beat.move?.reaction == some(:let_go)) {
    beat = now.beat
    if gestures.excuse(:sit_back, beat.scene) != :perfect { continue }
    bare = Occasion { ..now, beat: Beat { ..beat, scene: :silence, presence: :near, signal: none } }
    expect now.all_lines().filter(line => bare.all_lines().has(line)) == []
    expect your_lines(beat).flat_map(lines => lines).filter(line => has_any(line, words_of_refusal))
      == []

    is_dropped = beat.presence != :hand_in_hand
      and beat.signal is some(signal)
      and signal.is_meant
      and says(signal.gesture, beat.scene) == :great_deal
    theirs = now.theirs().last() else []
    if is_dropped {
      expect theirs == their_thoughts.unanswered(:great_deal)
    } else {
      expect theirs.filter(line => has_any(line, words_of_refusal)) == []
    }

    kinds.add((is_dropped, beat.presence == :hand_in_hand))
  }

  expect kinds.size == 3
}
