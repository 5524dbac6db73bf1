// Which gestures might be too much. That's worked out from what you've seen, since a warning that
// went by their real feelings would give them away.
import ./diary { with_gesture }
import ./evening { Evening }
import ./gestures { Gesture, excuse, says }
import ./mind { Mind, Sureness }
import ./sight { Glimpse, Sight }

// Whether the gesture's button carries a warning in this shot.
pub fn applies(seen: Sight, gesture: Gesture) -> Bool {
  spec how_much = says(gesture, seen.now.scene)
  spec is_exempt = seen.obstacle(gesture) is not none
    or excuse(gesture, seen.now.scene) == :perfect
    or seen.now.their_gesture == some(gesture)
    or gesture == :sit_back
    or seen.is_holding_hands()

  // A warning on everything is no use. A hint gets one only once someone could mind it, as a friend
  // does from 30 sure.
  claim if is_exempt { not result }
  claim if not is_exempt {
    result == (how_much == :great_deal or added_up(seen.past) >= 30)
  }

  if seen.obstacle(gesture) is not none or seen.is_holding_hands() { return false }

  // Nobody can take less than a friend, and a friend takes less the surer they are.
  wariest = Mind { feeling: :friendly, sureness: surest_after(seen.past) }
  wariest.react(gesture, seen.now.scene, seen.now.their_gesture) == :drew_away
}

// The surest that your gestures could have made anyone. Ignoring a risk leaves them less sure than
// this, but you can't always see whether it was one.
fn surest_after(past: [Glimpse]) -> Sureness {
  claim result == added_up(past)

  var sureness: Sureness = 0
  for glimpse in past {
    if glimpse.move is some(move) and move.reaction != :relieved {
      sureness = mind.weigh(sureness, move.gesture, glimpse.scene)
    }
  }

  sureness
}

spec fn added_up(past: [Glimpse]) -> Sureness {
  if past.is_empty() { return 0 }
  (before, last) = (added_up(past[..past.size - 1]), past[past.size - 1])
  move = last.move else return before
  if move.reaction == :relieved { before } else { mind.weigh(before, move.gesture, last.scene) }
}

// Whoever is beside you, a gesture without a warning never makes them draw away.
pub proof fn safe_without_a_warning(date: Evening, gesture: Gesture) {
  after = with_gesture(date, gesture)
  claim if not applies(sight.of(date), gesture) {
    after.is_away() == date.is_away()
      and (date.now.move is not none or after.now.move?.reaction != some(:drew_away))
  }

  nobody_is_surer(date, date.past.size)
}

proof fn nobody_is_surer(date: Evening, shots: Size) {
  require shots <= date.past.size
  claim evening.sureness_after(date.past[..shots]) <= added_up(sight.of(date).past[..shots])

  if shots > 0 { nobody_is_surer(date, shots - 1) }
}
