// Which gestures might be too much. That's worked out from what you've seen, since a warning that
// went by their real feelings would give them away.
import ./gestures { Gesture }
import ./mind { Mind, Sureness }
import ./sight { Glimpse, Sight }

pub fn is_marked(seen: Sight, gesture: Gesture) -> Bool {
  if seen.obstacle(gesture) is not none or seen.is_holding_hands() { return false }

  // Nobody can take less than a friend, and a friend takes less the surer they are.
  wariest = Mind { feeling: :friendly, sureness: surest_after(seen.past) }
  wariest.react(gesture, seen.now.scene, seen.now.their_gesture) == :drew_away
}

// The surest that your gestures could have made anyone. Ignoring a risk leaves them less sure than
// this, but you can't always see whether it was one.
fn surest_after(past: [Glimpse]) -> Sureness {
  var sureness: Sureness = 0
  for glimpse in past {
    if glimpse.move is some(move) and move.reaction != :relieved {
      sureness = mind.weigh(sureness, move.gesture, glimpse.scene)
    }
  }

  sureness
}
