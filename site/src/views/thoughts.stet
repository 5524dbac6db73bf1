// The two inner monologues, side by side, with the film running down the middle.
import ../rules/beat { Beat }
import ../rules/evening { Evening }
import ../rules/gestures { Gesture, says }
import ../rules/mind { Reaction, Signal }
import ../rules/recap { GuardChange }
import ../words/monologues { Exchange }
import ../words/narration

pub view Thoughts(date: Evening) {
  live guard_changes = recap.guard_changes(date)

  <section id="thoughts" class="thoughts" aria-label="What you were both thinking">
    <div class="speakers">
      <h3 class="yours">"You were thinking"</h3>
      <h3 class="theirs">"{date.companion.name} was thinking"</h3>
    </div>
    <ol>
      for at, exchange in monologues.of(date) key at {
        <Row
          number={at + 1}
          exchange={exchange}
          name={date.companion.name}
          guard={@guard_changes[at]}
        />
      }
    </ol>
  </section>
}

view Row(number: Int, exchange: Exchange, name: Str, guard: GuardChange?) {
  live beat = exchange.beat

  <li class="tone-{@beat.scene.name}">
    <div class="shot">
      <span><b>"Shot {number}"</b>" · "<strong>{@beat.scene.label}</strong></span>
      <small>{exchange.shot.subtitle}</small>
    </div>
    <div class="yours" class.quiet={@beat.move is none} role="group" aria-label="You">
      if @beat.your_gesture() is some(gesture) {
        <small class="deed">{your_deed(@beat, gesture)}</small>
      }
      <p>{exchange.yours.join("\n")}</p>
    </div>
    <div
      class="theirs"
      class.quiet={@beat.move is none and @beat.signal is none}
      role="group"
      aria-label={name}
    >
      if @beat.signal is some(signal) {
        <small class="deed" class.meant={signal.is_meant}>{their_deed(@beat, signal)}</small>
      }
      if answer(@beat.move?.reaction) is some(deed) { <small class="deed answer">{deed}</small> }
      <p>{exchange.theirs.join("\n")}</p>
      if @beat.event is some(event) {
        <small class="event" class.cooling={event.shift < 0}>
          "{event.story} ({signed(event.shift)})"
        </small>
      }
      if guard is some(change) { <small class="guard">{change.story}</small> }
    </div>
  </li>
}

fn your_deed(beat: Beat, gesture: Gesture) -> Text {
  if beat.presence == :away { return "Gave them room" }
  deed = if beat.is_squeeze(gesture) { "Squeezed their hand" } else { past_tense(gesture) }
  if beat.is_shared() { return "{deed} · hand in hand" }
  "{deed} · {narration.message(gesture, says(gesture, beat.scene))}"
}

fn their_deed(beat: Beat, signal: Signal) -> Text {
  deed = if beat.is_squeeze(signal.gesture) {
    "Squeezed your hand"
  } else {
    past_tense(signal.gesture)
  }

  "{deed}, and meant {if signal.is_meant { "it" } else { "nothing by it" }}"
}

table answer(reaction: Reaction?) -> Str? {
  some(:returned)  => "Returned your gesture"
  some(:took_hand) => "Held your hand"
  some(:drew_away) => "Drew away"
  else             => none
}

table past_tense(gesture: Gesture) -> Str {
  :glance   => "Glanced"
  :popcorn  => "Reached for popcorn"
  :lean     => "Leaned in"
  :rest     => "Used the armrest"
  :linger   => "Left a hand there"
  :offer    => "Opened a hand"
  :sit_back => "Sat back"
}

fn signed(shift: Int) -> Text {
  if shift < 0 { "−{-shift}" } else { "+{shift}" }
}
