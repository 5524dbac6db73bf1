// Which lists of lines fit a shot, for each of the two monologues. The spec functions say the same
// in their own way, and mustn't share code with what they check.
import ../rules/beat { Beat, Move }
import ../rules/companion { Habit, is_reflex }
import ../rules/gestures { Gesture, says }
import ../rules/mind { Feeling, Signal }
import ./their_thoughts
import ./your_thoughts

// A thought has one or more parts, and each part has several lines that would do.
internal type Choices = List<List<Text>>

// Whether these lines are written for someone who hides behind the film, or suspects that the other
// is hiding.
spec fn is_about_hiding(lines: List<Text>) -> Bool {
  lines == your_thoughts.seeing(:excused)
    or any feeling: Feeling {
      any arrived: Feeling { lines == their_thoughts.reacting(:excused, feeling, arrived) }
    }
    or any gesture: Gesture {
      (gesture is not :offer | :sit_back and lines == their_thoughts.meaning_it(gesture, :little))
        or (gesture != :sit_back and lines == your_thoughts.doing(gesture, :little))
    }
}

// You think of your move, and then of how it went. That goes only by what you could see.
internal fn your_lines(beat: Beat) -> Choices {
  claim if beat.presence == :hand_in_hand and beat.move?.reaction == some(:excused) {
    not result.any(is_about_hiding)
  }

  claim if beat.move is some(move) and beat.is_shared() {
    result == [your_thoughts.doing_together(move.gesture), your_thoughts.sharing]
  }

  claim if beat.move is some(move) and not beat.is_shared() {
    result.last() == some(
      if beat.you_sat_back_perfectly_excused() {
        your_thoughts.making_little_of_it
      } else {
        your_thoughts.seeing(move.reaction)
      }
    ) and (move.reaction == :relieved or result[0] == what_you_meant(move.gesture, beat))
  }

  move = beat.move else return [while_you_sit_still(beat)]
  outcome = how_it_went(move, beat)

  // Giving them room is the one move whose outcome says it all.
  if move.reaction == :relieved { [outcome] } else { [your_motive(move.gesture, beat), outcome] }
}

// The usual lines for a gesture take it that you aren't holding hands, so those for when you are
// come first.
fn your_motive(gesture: Gesture, beat: Beat) -> List<Text> {
  if beat.is_shared() or beat.is_squeeze(gesture) {
    your_thoughts.doing_together(gesture)
  } else if beat.presence == :hand_in_hand and beat.you_sat_back_perfectly_excused() {
    your_thoughts.letting_go
  } else {
    your_thoughts.doing(gesture, says(gesture, beat.scene))
  }
}

// The usual lines would have you hiding a gesture that's shared, or taking an excused retreat for a
// refusal.
fn how_it_went(move: Move, beat: Beat) -> List<Text> {
  if beat.is_shared() {
    your_thoughts.sharing
  } else if beat.you_sat_back_perfectly_excused() {
    your_thoughts.making_little_of_it
  } else {
    your_thoughts.seeing(move.reaction)
  }
}

// Where they are matters more than what they do, since a hand that's held leaves nothing to wonder
// about.
fn while_you_sit_still(beat: Beat) -> List<Text> {
  match (beat.presence, beat.their_gesture()) {
    (:away, _) => your_thoughts.waiting
    (:hand_in_hand, _) => your_thoughts.holding_hands
    (:near | :just_back, some(gesture)) =>
      your_thoughts.wondering(says(gesture, beat.scene), beat.scene)
    (:near | :just_back, none) => your_thoughts.idling(beat.scene)
  }
}

spec fn what_you_meant(gesture: Gesture, beat: Beat) -> List<Text> {
  if gesture == :linger and beat.presence == :hand_in_hand {
    your_thoughts.doing_together(:linger)
  } else if beat.you_sat_back_perfectly_excused() and beat.presence == :hand_in_hand {
    your_thoughts.letting_go
  } else {
    your_thoughts.doing(gesture, says(gesture, beat.scene))
  }
}

// Whatever they felt or meant, you'd have thought the same.
pub proof fn you_cant_read_their_mind(seen: Beat, other: Beat) {
  require other.scene == seen.scene and other.presence == seen.presence
  require other.move == seen.move and other.their_gesture() == seen.their_gesture()
  claim your_lines(other) == your_lines(seen)
}

// Their thoughts follow the shot: coming back, then their own gesture, then yours or the lack of
// one.
internal fn their_lines(beat: Beat, habit: Habit, arrived: Feeling) -> Choices {
  proved require if beat.signal is some(signal) and not signal.is_meant {
    signal.gesture == habit.gesture or is_reflex(signal.gesture, beat.scene)
  }

  claim result.size > 0 and result.all(lines => could_think(lines, beat, habit, arrived))

  // Hand in hand, they have nothing left to hide or to doubt.
  claim if beat.presence == :hand_in_hand { not result.any(is_about_hiding) }

  // They never keep back why they made a gesture, or what they made of yours.
  claim if beat.signal is some(signal) {
    result.any(lines => gives_the_reason(lines, signal, beat, habit))
  }

  claim if beat.move is some(move) {
    result.last() == some(what_they_made_of(move, beat, arrived))
  }

  // Someone who likes you with their guard up thinks of holding back, whenever they have a quiet
  // moment, a signal that went unanswered or a gesture of yours that they noticed.
  claim if beat.is_guard_up and beat.feeling != :friendly and beat.presence == :near {
    if beat.move?.reaction == some(:noticed) {
      result.last() == some(their_thoughts.not_answering(beat.feeling))
    } else if beat.move is none and beat.signal?.is_meant != some(false) {
      result.last() == some(their_thoughts.holding_back(beat.feeling))
    } else {
      true
    }
  }

  var parts = Choices()
  if beat.presence == :just_back { parts.push(their_thoughts.coming_back) }
  if beat.signal is some(signal) { parts.push(their_motive(signal, beat, habit)) }
  if beat.move is some(move) {
    parts.push(how_they_take(move, beat, arrived))
  } else if while_they_wait(beat, arrived) is some(lines) {
    parts.push(lines)
  }

  parts
}

fn their_motive(signal: Signal, beat: Beat, habit: Habit) -> List<Text> {
  gesture = signal.gesture
  if not signal.is_meant {
    // Where both would explain it, their habit comes first, unless they've just jumped.
    has_jumped = beat.scene == :fright and is_reflex(gesture, beat.scene)
    is_habit = gesture == habit.gesture and not has_jumped
    return if is_habit {
      their_thoughts.by_habit(habit)
    } else {
      their_thoughts.by_reflex(beat.scene)
    }
  }

  // Hand in hand, the usual lines would have a hand lying alone, or an excuse to hide behind.
  how_much = says(gesture, beat.scene)
  if beat.is_squeeze(gesture) or (beat.presence == :hand_in_hand and how_much == :little) {
    their_thoughts.meaning_it_together(gesture)
  } else {
    their_thoughts.meaning_it(gesture, how_much)
  }
}

fn how_they_take(move: Move, beat: Beat, arrived: Feeling) -> List<Text> {
  // A big risk that's dropped outranks the rest, since no excuse makes that hurt less.
  is_excused = move.reaction == :excused or beat.you_sat_back_perfectly_excused()
  if is_excused and beat.they_took_a_big_risk() { return their_thoughts.unanswered(:great_deal) }

  // The usual lines for these reactions would tell of a refusal, a doubt or an open heart that
  // isn't there.
  match move.reaction {
    :let_go if is_excused and beat.presence == :hand_in_hand => their_thoughts.missing_your_hand
    :let_go if is_excused => their_thoughts.shrugging_it_off(beat.scene)
    :excused if beat.is_shared() => their_thoughts.sharing
    :noticed if beat.is_holding_back() => their_thoughts.not_answering(beat.feeling)
    else => their_thoughts.reacting(move.reaction, beat.feeling, arrived)
  }
}

// What they think in a shot that you sit out, if there's anything to add.
fn while_they_wait(beat: Beat, arrived: Feeling) -> List<Text>? {
  // Being apart or hand in hand matters more than anything else in the shot.
  if beat.presence == :away { return their_thoughts.keeping_away(beat.feeling, arrived) }
  if beat.presence == :hand_in_hand { return their_thoughts.holding_hands }

  // Coming back is thought enough, and so is a gesture that asks for no answer.
  has_a_thought = beat.presence == :just_back or beat.signal is not none
  if has_a_thought and beat.signal?.is_meant != some(true) { return none }

  // With their guard up they hide what they mean, so they aren't waiting for an answer.
  if beat.is_holding_back() { return their_thoughts.holding_back(beat.feeling) }
  match beat.their_gesture() {
    some(gesture) => their_thoughts.unanswered(says(gesture, beat.scene))
    none => their_thoughts.idling(beat.feeling, arrived, beat.scene)
  }
}

// Whether these lines are written for how they arrived, and what they really felt, meant and did in
// this beat.
spec fn could_think(lines: List<Text>, beat: Beat, habit: Habit, arrived: Feeling) -> Bool {
  is_quiet = beat.presence == :near and beat.signal is none and beat.move is none
  (is_quiet and lines == their_thoughts.idling(beat.feeling, arrived, beat.scene))
    or (beat.is_guard_up
      and beat.feeling != :friendly
      and lines == their_thoughts.holding_back(beat.feeling))
    or (beat.presence == :away and lines == their_thoughts.keeping_away(beat.feeling, arrived))
    or (beat.presence == :just_back and lines == their_thoughts.coming_back)
    or (beat.presence == :hand_in_hand and lines == their_thoughts.holding_hands)
    or (beat.move is some(move) and lines == what_they_made_of(move, beat, arrived))
    or (beat.signal is some(signal) and gives_the_reason(lines, signal, beat, habit))
    or (beat.signal is some(risked)
      and risked.is_meant
      and beat.move is none
      and lines == their_thoughts.unanswered(says(risked.gesture, beat.scene)))
}

spec fn what_they_made_of(move: Move, beat: Beat, arrived: Feeling) -> List<Text> {
  if (move.reaction == :excused or beat.you_sat_back_perfectly_excused())
      and beat.bears_out(:left_hanging) {
    their_thoughts.unanswered(:great_deal)
  } else if beat.you_sat_back_perfectly_excused() and beat.presence == :hand_in_hand {
    their_thoughts.missing_your_hand
  } else if beat.you_sat_back_perfectly_excused() {
    their_thoughts.shrugging_it_off(beat.scene)
  } else if move.reaction == :excused and beat.presence == :hand_in_hand {
    their_thoughts.sharing
  } else if move.reaction == :noticed and beat.is_guard_up and beat.feeling != :friendly {
    their_thoughts.not_answering(beat.feeling)
  } else {
    their_thoughts.reacting(move.reaction, beat.feeling, arrived)
  }
}

spec fn gives_the_reason(lines: List<Text>, signal: Signal, beat: Beat, habit: Habit) -> Bool {
  if signal.is_meant
      and beat.presence == :hand_in_hand
      and (signal.gesture == :linger or gestures.excuse(signal.gesture, beat.scene) == :perfect) {
    lines == their_thoughts.meaning_it_together(signal.gesture)
  } else if signal.is_meant {
    lines == their_thoughts.meaning_it(signal.gesture, says(signal.gesture, beat.scene))
  } else {
    (is_reflex(signal.gesture, beat.scene) and lines == their_thoughts.by_reflex(beat.scene))
      or (signal.gesture == habit.gesture and lines == their_thoughts.by_habit(habit))
  }
}
