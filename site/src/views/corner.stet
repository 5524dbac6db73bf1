// Outside the cinema, where you have to say something at last.
import ../art/spacing
import ../art/street { Street, Walker }
import ../cinema
import ../rules/ending { Parting }
import ../rules/recap
import ../rules/sight { Sight }
import ./questions { Questions }

pub view Corner(seen: Sight) {
  var is_ready = false

  // These buttons appear where the gestures were, so a late tap mustn't say anything for you.
  task catch_your_breath {
    await sleep(1s)
    @is_ready = true
  }

  <main class="corner">
    <div class="view">
      <Street
        you={Walker { look: cinema.your_look, expression: :flustered, is_looking: true }}
        them={Walker {
          look: cinema.their_look,
          expression: if seen.is_away() { :uneasy } else { :calm },
          is_looking: not seen.is_away(),
        }}
        spacing={spacing.at_the_corner(seen)}
        marquee={seen.film.title}
      />
    </div>
    <h2 tabindex="-1" autofocus>"The film is over, and so are your excuses."</h2>
    if seen.habit is some(habit) {
      <Counts name={seen.name} evidence={recap.evidence(seen, habit)}/>
    } else {
      <Questions seen={seen}/>
      <p class="prompt" role="status">
        if cinema.has_questions_left {
          "Answer every question, and then say your piece."
        } else {
          "Once you've said your piece, your answers are final. They won't change how it ends."
        }
      </p>
    }
    <div class="partings" role="group" aria-label="What do you say?">
      for parting in Parting.all {
        <button
          class="plain"
          aria-label={parting.label}
          disabled={not @is_ready or cinema.has_questions_left}
          on.click={cinema.part_with(parting)}
        >
          <q>{parting.words}</q>
          <small>{parting.label}</small>
        </button>
      }
    </div>
  </main>
}

view Counts(name: Str, evidence: recap.Evidence) {
  <p class="evidence">
    "{name} made {evidence.gestures.with_noun("gesture", "gestures")}, "
    "{evidence.unexplained} of which neither the film nor habit explains. "
    "They returned {evidence.returned} of yours, and {times_away(evidence.drew_away)}."
  </p>
}

fn times_away(count: Int) -> Text {
  match count {
    0 => "never drew away"
    1 => "drew away once"
    else => "drew away {count} times"
  }
}
