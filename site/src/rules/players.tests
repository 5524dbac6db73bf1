// Simulated players, and how well the game rewards each.
import random
import ./evening { Evening }
import ./gestures { Gesture, meaning, says }
import ./helpers { gestures_by_key, play }
import ./mind { Feeling }

// These players aren't trying to win. Between them they reach most of what can happen in a shot.
pub type Style = any_key | sitting_still | copying | hiding | hinting | never_still

fn choose(date: Evening, style: Style, edit rng: random.Rng) -> Gesture? {
  open = Gesture.all.filter(gesture => date.obstacle(gesture) is none)
  toward = open.filter(gesture => gesture != :sit_back)
  match style {
    :any_key => gestures_by_key(date).get(rng.below(7))
    :sitting_still => none
    :copying => date.now.their_gesture()
    :hiding => rng.choice(toward.filter(gesture => says(gesture, date.now.scene) == :little))
    :hinting => rng.choice(toward.filter(gesture => says(gesture, date.now.scene) != :great_deal))
    :never_still => rng.choice(open)
  }
}

pub fn play_in_style(take fresh: Evening, style: Style, edit rng: random.Rng) -> Evening {
  var date = fresh
  while not date.is_over { play(edit date, [choose(date, style, edit rng)]) }
  date
}

// These players are trying to win, and go only by what the page shows.
type Strategy = hiding | patient | reckless

fn best_move(date: Evening, strategy: Strategy) -> Gesture? {
  scene = date.now.scene
  if date.is_away() { return :sit_back }
  open = Gesture.all.filter(gesture => gesture != :sit_back and date.obstacle(gesture) is none)
  if strategy != :reckless and date.now.their_gesture() is some(theirs) and open.has(theirs) {
    if strategy == :patient or says(theirs, scene) == :little { return theirs }
  }

  // A patient player goes only a little further than the most that has been returned.
  returned = date.past.filter_map(beat => match beat.move {
    some(move) if move.reaction == :returned => meaning(move.gesture, beat.scene)
    else => none
  })

  limit = match strategy {
    :hiding => 5
    :patient => (returned.max() else 6) + 3
    :reckless => 25
  }

  open
    .filter(gesture => meaning(gesture, scene) <= limit)
    .max_by(gesture => meaning(gesture, scene))
}

// How many of 100 evenings with someone who arrived like this end hand in hand.
fn hands_held(strategy: Strategy, arrived: Feeling) -> Int {
  dates = List.filled_by(700, evening.for_ticket).filter(date => date.companion.arrived == arrived)
  dates[..100].count(fresh => {
    var date = fresh
    while not date.is_over { play(edit date, [best_move(date, strategy)]) }
    date.is_holding_hands()
  })
}

test "patience does better than hiding or barging in, and a friend can't be won" {
  expect hands_held(:patient, :smitten) >= 60 and hands_held(:patient, :curious) >= 5
  expect 2 * hands_held(:reckless, :smitten) <= hands_held(:patient, :smitten)
  expect hands_held(:hiding, :smitten) == 0
  expect Strategy.all.all(strategy => hands_held(strategy, :friendly) == 0)
}
