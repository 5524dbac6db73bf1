// Turns the record of an evening into two inner monologues, one pair of thoughts for each shot.
import ../rules/beat { Beat }
import ../rules/companion { Habit }
import ../rules/evening { Evening }
import ../rules/film { Shot }
import ../rules/gestures { says }
import ../rules/mind { Signal }
import ./their_thoughts
import ./your_thoughts

pub data Exchange { shot: Shot, beat: Beat, yours: Text, theirs: Text }

pub fn of(date: Evening) -> List<Exchange> {
  var voice = Voice { accent: date.film.title.size }
  var exchanges = List<Exchange>()
  for at, beat in date.beats() {
    yours = voice.say(your_lines(beat))
    theirs = voice.say(their_lines(beat, date.companion.habit))
    exchanges.push(Exchange { shot: date.film.shots[at], beat, yours, theirs })
  }

  exchanges
}

// A thought has one or more parts, and each part has several lines that would do.
type Choices = List<List<Text>>

// Your own thoughts go only by what you could see.
fn your_lines(beat: Beat) -> Choices {
  if beat.move is some(move) {
    result = your_thoughts.seeing(move.reaction)
    if move.reaction == :relieved { return [result] }
    return [your_thoughts.doing(move.gesture, says(move.gesture, beat.scene)), result]
  }

  if beat.presence == :away { return [your_thoughts.waiting] }
  if beat.presence == :hand_in_hand { return [your_thoughts.holding_hands] }
  match beat.their_gesture() {
    some(gesture) => [your_thoughts.wondering(says(gesture, beat.scene))]
    none => [your_thoughts.idling(beat.scene)]
  }
}

fn their_lines(beat: Beat, habit: Habit) -> Choices {
  var parts = Choices()
  if beat.presence == :just_back { parts.push(their_thoughts.coming_back) }
  if beat.signal is some(signal) { parts.push(motive(signal, beat, habit)) }
  if beat.move is some(move) {
    parts.push(their_thoughts.reading(move.reaction, beat.feeling))
  } else if beat.presence == :hand_in_hand {
    parts.push(their_thoughts.holding_hands)
  } else if beat.signal is some(signal) and signal.is_meant {
    parts.push(their_thoughts.unanswered(says(signal.gesture, beat.scene)))
  } else if beat.presence == :away {
    parts.push(their_thoughts.keeping_away(beat.feeling))
  }

  if parts.is_empty() { [their_thoughts.idling(beat.feeling, beat.scene)] } else { parts }
}

fn motive(signal: Signal, beat: Beat, habit: Habit) -> List<Text> {
  if signal.is_meant {
    return their_thoughts.meaning_it(signal.gesture, says(signal.gesture, beat.scene))
  }

  if signal.gesture == habit.gesture and beat.scene != :fright {
    return their_thoughts.by_habit(habit)
  }

  their_thoughts.by_reflex(beat.scene)
}

// Chooses among lines, and repeats one only when the rest are used up. `accent` decides where it
// starts in each list, so that evenings differ.
type Voice { accent: Int, said: List<Text> = [] }

fn Voice.say(edit self, parts: Choices) -> Text {
  var chosen = List<Text>()
  for lines in parts {
    start = @accent % lines.size
    line = (lines[start..] + lines[..start]).min_by(line => @said.count(earlier => earlier == line))
      else panic("a part has no lines")
    @said.push(line)
    chosen.push(line)
  }

  chosen.join("\n")
}
