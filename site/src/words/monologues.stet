// Turns the record of an evening into two inner monologues, one pair of thoughts for each shot.
import ../rules/beat { Beat }
import ../rules/evening { Evening }
import ../rules/film { Shot }
import ./fitting_lines { Choices, their_lines, your_lines }

// Each side's thought is one or more lines.
pub data Exchange { shot: Shot, beat: Beat, yours: List<Text>, theirs: List<Text> }

pub fn of(date: Evening) -> List<Exchange> {
  claim result.size == date.past.size + 1
  claim every at, exchange in result { tells_of(exchange, date, at) }

  var voice = Voice { accent: date.film.title.size }
  var exchanges = List<Exchange>()
  for at, beat in date.beats() {
    invariant exchanges.size == at

    yours = voice.say(your_lines(beat))
    theirs = voice.say(their_lines(beat, date.companion.habit, date.companion.arrived))
    exchanges.push(Exchange { shot: date.film.shots[at], beat, yours, theirs })
  }

  exchanges
}

spec fn tells_of(exchange: Exchange, date: Evening, at: Int) -> Bool {
  date.beats().get(at) == some(exchange.beat)
    and date.film.shots.get(at) == some(exchange.shot)
    and is_drawn_from(exchange.yours, your_lines(exchange.beat))
    and is_drawn_from(
      exchange.theirs,
      their_lines(exchange.beat, date.companion.habit, date.companion.arrived),
    )
}

// Whether the thought has one line from each part, in order.
spec fn is_drawn_from(thought: [Text], parts: Choices) -> Bool {
  thought.size == parts.size and every at, line in thought { parts[at].has(line) }
}

// Chooses among lines, and repeats one only when the rest are used up. `accent` decides where it
// starts in each list, so that evenings differ.
type Voice { accent: Int, said: List<Text> = [] }

fn Voice.say(edit self, parts: Choices) -> List<Text> {
  claim is_drawn_from(result, parts)

  var chosen = List<Text>()
  for lines in parts {
    start = @accent % lines.size
    line = (lines[start..] + lines[..start]).min_by(line => @said.count(earlier => earlier == line))
      else panic("a part has no lines")
    @said.push(line)
    chosen.push(line)
  }

  chosen
}
