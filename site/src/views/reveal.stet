// What was hidden all evening: how they felt, and how sure they were of you.
import ../rules/evening { Evening }
import ../rules/mind { Feeling }
import ../rules/recap
import ./chart { Band, Chart }

const feeling_bands = [
  Band { floor: 0, name: "friendly" },
  Band { floor: mind.curious_from, name: "curious" },
  Band { floor: mind.smitten_from, name: "smitten" },
]

const sureness_bands = [
  Band { floor: 0, name: "doubtful" },
  Band { floor: mind.wondering, name: "wondering" },
  Band { floor: mind.sure, name: "sure" },
]

pub view Reveal(date: Evening) {
  live name = date.companion.name
  live scenes = date.beats().map(beat => beat.scene)
  live feelings = "{@name} arrived {date.companion.arrived.name}, and left {leaving(date)}."
  live belief = "{@name} {recap.verdict(date).words} that you liked them."

  <div class="reveal">
    <section class="feelings">
      <h3>{@feelings}</h3>
      <p>
        {backstory(date.companion.arrived, date.is_blind)}
        " Each step in the line is an event, and is named beside their thoughts."
      </p>
      <Chart
        values={recap.warmth_trail(date)}
        scenes={@scenes}
        bands={feeling_bands}
        top={16}
        label={@feelings}
      />
    </section>
    <section class="sureness">
      <h3>{@belief}</h3>
      <p>
        "They weighed each of your gestures against its excuse. The less you had, the bigger the step."
      </p>
      <Chart
        values={recap.sureness_trail(date)}
        scenes={@scenes}
        bands={sureness_bands}
        top={100}
        label={@belief}
      />
    </section>
  </div>
}

fn leaving(date: Evening) -> Str {
  if date.feeling() == date.companion.arrived { "that way" } else { date.feeling().name }
}

table backstory(arrived: Feeling, is_blind: Bool) -> Str {
  :friendly | _     => "They thought this was two friends seeing a film."
  :curious  | _     => "They came to find out whether they liked you."
  :smitten  | false => "They have liked you for months."
  :smitten  | true  => "They have liked you since you said hello."
}
