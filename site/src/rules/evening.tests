import ./gestures { Scene }
import ./helpers { after_keys, eager, play, played_out, shy, staged }

test "a hand that a fright threw onto the armrest creeps home unless you leave it there" {
  var date = staged(:smitten, [:fright, :suspense, :silence, :silence])
  play(edit date, [:rest, :linger])
  expect date.yours.hand == :armrest and date.now.sureness == 3 + 8 and date.nerve == 2
  play(edit date, [none])
  expect date.yours.hand == :lap and date.nerve == 3
  expect date.obstacle(:linger) == some(:out_of_place)
}

test "a whole film of perfectly excused gestures leaves them only wondering" {
  scene = each(Scene.fright, :chase, :joke, :dull)
  var date = staged(each(Feeling.friendly, :curious, :smitten), List.filled(20, scene))
  play(edit date, List.filled(20, some(Gesture.popcorn)))
  expect date.beats().map(beat => Int(beat.sureness))
    == [2, 4, 6, 8, 10, 12, 14] + List.filled(13, 15)
}

test "there's one gesture to a shot, and a bare one takes nerve" {
  var date = staged(:smitten, [:romance, :silence, :silence])
  date.act(:glance)
  expect date.obstacle(:lean) == some(:already_moved)
  expect date.now.move?.reaction == some(:returned) and date.nerve == 2
  date.advance()
  date.act(:popcorn)
  expect date.now.move?.reaction == some(:noticed) and date.nerve == 0
  date.advance()
  expect date.obstacle(:glance) == some(:not_enough_nerve)
}

test "when they draw away you can only give them room, and they come back in their own time" {
  for reply in [some(Gesture.sit_back), some(:lean), none] {
    var date = staged(:curious, [:silence, :fright, :fright, :romance, :romance])
    play(edit date, [:lean])
    expect date.is_away() and date.warmth() == 3
    expect Gesture.all.filter(gesture => date.obstacle(gesture) is none) == [:sit_back]
    play(edit date, [reply])
    expect date.is_away() and date.warmth() == (if reply == some(:sit_back) { 4 } else { 3 })
    play(edit date, [reply])
    expect not date.is_away() and date.now.presence == :just_back
  }
}

test "someone curious draws away from a glance in silence that an admirer would take" {
  date = after_keys(11, ".1.1")
  (before, glance) = (date.past[2], date.past[3])
  expect date.companion.name == "Jun" and glance.feeling == :curious and glance.scene == :silence
  expect glance.move == Move { gesture: :glance, reaction: :drew_away }
  admirer = Mind { feeling: :smitten, sureness: before.sureness }
  expect admirer.react(:glance, :silence, none) != :drew_away
}

test "they stay away for longer the second time" {
  var date = staged(:smitten, List.filled(9, Scene.silence))
  play(edit date, [:lean, none, none, :rest, none, none, none, none])
  expect date.beats().map(beat => beat.presence)
    == [:near, :away, :just_back, :near, :away, :away, :away, :away, :just_back]
}

test "small events turn curiosity into more, but the same one twice does nothing" {
  var date = staged(:curious, [:joke, :joke, :fright, :dull, :romance, :silence], whims: [
    shy,
    shy,
    shy,
    shy,
    eager,
  ])
  play(edit date, [:glance, :glance, :lean, :popcorn, :glance])
  expect date.past.map(beat => beat.event)
    == [:laughed_together, none, :huddled, :brushed_fingers, :answered]
  expect date.feeling() == :smitten and date.companion.arrived == :curious
}

// The shots in which they mean a gesture, if you sit the whole film out.
fn signals_unprompted(ticket: Int) -> List<Int> {
  beats = played_out(ticket, []).beats()
  List.filled_by(20, at => at + 1).filter(shot => beats[shot - 1].signal?.is_meant else false)
}

test "Wren is curious, and sends four signals to someone who only sits there" {
  guest = for_ticket(3).companion
  expect guest.name == "Wren" and guest.arrived == :curious
  expect signals_unprompted(3) == [6, 10, 13, 15]
}

test "hardly anyone curious goes a whole evening without a signal" {
  tickets = List
    .filled_by(400, at => at + 1)
    .filter(ticket => for_ticket(ticket).companion.arrived == :curious)
  expect tickets[..100].count(ticket => signals_unprompted(ticket).is_empty()) <= 2
}

test "a first shared laugh counts, even if it also answers a risk for the second time" {
  var date = staged(:smitten, [:dull, :romance, :joke], whims: [eager])
  play(edit date, [none, :glance, :lean])
  expect date.now.their_gesture() == some(:lean) and date.now.they_took_a_risk()
  expect date.beats().map(beat => beat.event) == [none, :answered, :laughed_together]
}

test "ignoring a real risk cools them, and makes them doubt" {
  var date =
    staged(:smitten, [:romance, :romance, :romance, :silence], whims: [shy, shy, shy, eager])
  play(edit date, [:glance, :lean, :lean, none])
  expect date.is_over and date.now.event == some(:left_hanging)
  expect date.warmth() == 9 and date.now.sureness == 6 + 9 + 9 - 5
}

fn outcome_of_last_key(ticket: Int, keys: Str) -> (Event?, Int) {
  beat = after_keys(ticket, keys).past[keys.size - 1]
  (beat.event, beat.sureness)
}

// The first of each three is the shot before. Then comes an excused gesture, and then sitting
// still.
test outcome_of_last_key {
  2, "1144.334.3123434"  => (none, 65)
  2, "1144.334.31234342" => (:left_hanging, 60)
  2, "1144.334.3123434." => (:left_hanging, 60)
  58, "144514"           => (none, 41)
  58, "1445141"          => (:left_hanging, 36)
  58, "144514."          => (:left_hanging, 36)
  2, "1"                 => (none, 6)
  2, "11"                => (:laughed_together, 8)
  2, "1."                => (none, 1)
}

test "a second dodged risk makes them doubt again, but cools them no further" {
  scenes = List.filled(7, Scene.romance) + [:fright, :joke, :joke]
  var date = staged(:smitten, scenes, whims: List.filled(8, shy) + [eager, eager])
  play(edit date, List.filled(7, some(Gesture.lean)) + [:rest, :glance, :glance])
  expect date.beats()[7..].map(beat => (beat.their_gesture(), Int(beat.sureness), beat.event))
    == [(:rest, 63, :huddled), (:offer, 58, :left_hanging), (:linger, 53, :laughed_together)]
}

test "held hands stay held until you let go" {
  var date = staged(:smitten, List.filled(12, Scene.romance))
  play(edit date, List.filled(6, some(Gesture.lean)) + [none, :rest, :offer, none])
  expect date.is_holding_hands() and date.obstacle(:popcorn) == some(:out_of_place)
  date.act(:sit_back)
  expect date.yours == at_rest and date.theirs == at_rest
}

test "holding their hand is answer enough to a squeeze" {
  whims = List.filled(9, shy) + [eager]
  var date = staged(:smitten, List.filled(11, Scene.romance), whims: whims)
  play(edit date, List.filled(6, some(Gesture.lean)) + [none, :rest, :offer])
  expect date.is_holding_hands() and date.now.their_gesture() == some(:linger)
  (warmth, sureness) = (date.warmth(), date.now.sureness)
  date.advance()
  expect date.warmth() == warmth and date.now.sureness == sureness
}

test "a hand that's held out takes no nerve to take" {
  whims = List.filled(8, shy) + [eager]
  var date = staged(:smitten, List.filled(7, Scene.romance) + [:fright, :romance], whims: whims)
  play(edit date, [:lean, :lean, :lean, :lean, :lean, :lean, :lean, :rest])
  expect date.now.their_gesture() == some(:offer) and date.nerve_for(:offer) == 0
  date.act(:offer)
  expect date.is_holding_hands()
}

test "each beat starts from the feelings that the earlier events add up to" (
  ticket: Int,
  moves: List<Gesture?>,
) {
  date = played_out(ticket, moves)
  var warmth = date.companion.arrived.starting_warmth
  for beat in date.beats() {
    expect beat.feeling == mind.feeling_at(warmth)
    if beat.event is some(event) { warmth += event.shift }
  }

  expect date.beats().size == 20 and date.warmth() == warmth
  expect date.companion.arrived != :friendly or date.feeling() != :smitten
}
