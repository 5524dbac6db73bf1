// A walk home shows only one line of each list, so these tests search the whole of every list that
// a shot could draw on, for the words in keywords.tests.
import random
import ../rules/companion { Whim }
import ../rules/evening { Evening }
import ../rules/gestures { Scene }
import ../rules/helpers { fresh_evening, play, shy, staged }
import ../rules/mind { Reaction }
import ../rules/players { Style, play_in_style }
import ../rules/sight
import ./keywords {
  has_any, words_of_a_lone_hand, words_of_a_squeeze, words_of_arrival, words_of_cooling,
  words_of_doubt, words_of_friendship, words_of_refusal, words_of_scene,
}
import ./narration

// All that the choice of lists goes by.
data Occasion { beat: Beat, arrived: Feeling, habit: Habit }

fn Occasion.theirs(self) -> Choices { their_lines(@beat, @habit, @arrived) }

fn Occasion.all_lines(self) -> List<Text> {
  (your_lines(@beat) + @theirs()).flat_map(lines => lines)
}

// Evenings in every style of play, on both kinds of date.
fn varied_evenings() -> List<Evening> {
  var rng = random.new(2)
  var evenings = List<Evening>()
  for ticket in 1..=3000 {
    fresh = fresh_evening(ticket, rng.chance(0.5))
    evenings.push(play_in_style(fresh, Style.all[ticket % 6], edit rng))
  }

  evenings
}

// With these they do nothing, jump, follow their habit, or mean something.
const whims_of_each_kind: List<Whim> = [97, 98, 95, 1]

// An evening whose last shot has just begun, hand in hand.
fn hand_in_hand(scene: Scene, whim: Whim) -> Evening {
  whims = List.filled(9, shy) + [whim]
  var date = staged(:smitten, List.filled(9, Scene.romance) + [scene], whims: whims)
  play(edit date, List.filled(6, some(Gesture.lean)) + [none, :rest, :offer])
  date
}

// Varied play seldom gets as far as holding hands, so these go on from there in every way.
fn evenings_hand_in_hand() -> List<Evening> {
  var evenings = List<Evening>()
  for scene in Scene.all {
    for whim in whims_of_each_kind {
      for move in [none] + Gesture.all.map(gesture => some(gesture)) {
        var date = hand_in_hand(scene, whim)
        play(edit date, [move])
        evenings.push(date)
      }
    }
  }

  evenings
}

// The different shots of all those evenings. No list goes by how sure they are, by the event, or by
// their habit unless they've made a gesture that meant nothing. Those are all set alike, with
// `:hungry` for any habit, so that shots which differ in nothing else are searched only once.
fn find_occasions() -> List<Occasion> {
  var found = Set<Occasion>()
  for date in varied_evenings() + evenings_hand_in_hand() {
    guest = date.companion
    for beat in date.beats() {
      found.add(Occasion {
        beat: Beat { ..beat, sureness: 0, event: none },
        arrived: guest.arrived,
        habit: if beat.signal?.is_meant == some(false) { guest.habit } else { :hungry },
      })
    }
  }

  var listed = List<Occasion>()
  for occasion in found { listed.push(occasion) }
  listed
}

// All that someone who feels like this might think when idle, or in answer to a move toward them.
fn telling_lines(feeling: Feeling) -> List<Text> {
  Scene.all.flat_map(scene => their_thoughts.idling(feeling, feeling, scene))
    + [Reaction.excused, :noticed, :drew_away].flat_map(
      reaction => their_thoughts.reacting(reaction, feeling, feeling)
    )
}

test "no two feelings share a telling line" {
  (one, other) =
    each((Feeling.friendly, Feeling.curious), (:friendly, :smitten), (:curious, :smitten))
  expect not telling_lines(one).any(line => telling_lines(other).has(line))
}

test "hand in hand, no excused gesture is told with doubt or denial" {
  (scene, gesture) =
    each((Scene.fright, Gesture.glance), (:fright, :lean), (:fright, :linger), (:joke, :glance))

  var date = hand_in_hand(scene, whims_of_each_kind[each(0..4)])
  date.act(gesture)
  move = date.now.move else panic("the gesture was refused")
  expect date.now.presence == :hand_in_hand and move.reaction == :excused

  parts = your_lines(date.now) + their_lines(date.now, :hungry, :smitten)
  told = parts.flat_map(lines => lines) + [narration.outcome(sight.of(date), move)]
  expect told.filter(line => has_any(line, words_of_doubt)) == []

  // Each side has at least four thoughts about it.
  expect Set.of(your_lines(date.now).last() else []).size >= 4
  expect Set.of(their_lines(date.now, :hungry, :smitten).last() else []).size >= 4
}

test "a friend has only friendly words for returning a hint" {
  for line in their_thoughts.reacting(:returned, :friendly, Feeling.all[each(0..3)]) {
    expect has_any(line, words_of_friendship)
  }
}

// Finding the occasions is the slow part, so the five searches below share one test.
test "every line that a shot could draw on is true to its moment" {
  set_time_limit(120s)
  occasions = find_occasions()
  expect_cooling_to_show(occasions)
  expect_true_to_their_arrival(occasions)
  expect_true_to_held_hands(occasions)
  expect_true_to_the_scene(occasions)
  expect_no_excused_refusal(occasions)
}

// Whatever someone who has cooled thinks because they're a friend now, looks back on a hope.
fn expect_cooling_to_show(occasions: [Occasion]) {
  var searched = 0
  for now in occasions.filter(it => it.beat.feeling == :friendly) {
    // The rest are lines that anyone might think here, such as those about their habit.
    admirer = Occasion { ..now, beat: Beat { ..now.beat, feeling: :smitten } }
    for lines in now.theirs().filter(lines => not admirer.theirs().has(lines)) {
      has_cooled = now.arrived != :friendly
      expect lines.filter(line => has_any(line, words_of_cooling) != has_cooled) == []
      if has_cooled { searched += 1 }
    }
  }

  expect searched > 100
}

// No thought is false to how they felt on arriving.
fn expect_true_to_their_arrival(occasions: [Occasion]) {
  var thinkers = Map<Text, Set<Feeling>>()
  for now in occasions {
    for line in now.all_lines() { thinkers.get_or_insert(line, Set()).add(now.arrived) }
  }

  for (words, allowed) in words_of_arrival {
    found = Feeling.all.filter(
      arrived => thinkers.any((line, who) => who.has(arrived) and has_any(line, [words]))
    )
    expect (words, found) == (words, allowed)
  }
}

// Hand in hand, only whoever squeezes thinks of that, and no hand is waiting or lying alone.
fn expect_true_to_held_hands(occasions: [Occasion]) {
  var (yours, theirs) = (Set<Scene>(), Set<Scene>())
  for now in occasions {
    beat = now.beat
    if beat.presence != :hand_in_hand {
      expect now.all_lines().filter(line => has_any(line, words_of_a_squeeze)) == []
      continue
    }

    expect now.all_lines().filter(line => has_any(line, words_of_a_lone_hand)) == []
    if beat.your_gesture() == some(:linger) {
      expect your_lines(beat)[0].filter(line => not has_any(line, words_of_a_squeeze)) == []
      yours.add(beat.scene)
    } else {
      expect not your_lines(beat).any(lines => lines.any(line => has_any(line, words_of_a_squeeze)))
    }

    if beat.their_gesture() == some(:linger) {
      expect now.theirs()[0].filter(line => not has_any(line, words_of_a_squeeze)) == []
      theirs.add(beat.scene)
    } else {
      expect not now.theirs().any(lines => lines.any(line => has_any(line, words_of_a_squeeze)))
    }
  }

  expect yours.size == Scene.all.size and theirs.size == Scene.all.size
}

// A thought that describes the scene fits it.
fn expect_true_to_the_scene(occasions: [Occasion]) {
  var scenes_of = Map<Text, Set<Scene>>()
  for now in occasions {
    for line in now.all_lines() { scenes_of.get_or_insert(line, Set()).add(now.beat.scene) }
  }

  var misfits = List<(Text, Scene)>()
  for (words, fitting) in words_of_scene {
    lines = scenes_of.keys().filter(line => has_any(line, words))
    expect not lines.is_empty()
    for line in lines {
      for scene in scenes_of[line] {
        if not fitting.has(scene) { misfits.push((line, scene)) }
      }
    }
  }

  expect misfits == []
}

// A perfect excuse for sitting back is never thought of as it would be with none.
fn expect_no_excused_refusal(occasions: [Occasion]) {
  var kinds = Set<(Bool, Bool)>()
  for now in occasions.filter(it => it.beat.move?.reaction == some(:let_go)) {
    beat = now.beat
    if gestures.excuse(:sit_back, beat.scene) != :perfect { continue }
    bare = Occasion { ..now, beat: Beat { ..beat, scene: :silence, presence: :near, signal: none } }
    expect now.all_lines().filter(line => bare.all_lines().has(line)) == []
    expect your_lines(beat).flat_map(lines => lines).filter(line => has_any(line, words_of_refusal))
      == []

    is_dropped = beat.presence != :hand_in_hand
      and beat.signal is some(signal)
      and signal.is_meant
      and says(signal.gesture, beat.scene) == :great_deal
    theirs = now.theirs().last() else []
    if is_dropped {
      expect theirs == their_thoughts.unanswered(:great_deal)
    } else {
      expect theirs.filter(line => has_any(line, words_of_refusal)) == []
    }

    kinds.add((is_dropped, beat.presence == :hand_in_hand))
  }

  expect kinds.size == 3
}
