// The gestures that you could make in this shot, and what each would give away.
import icons { Icon }
import ../cinema
import ../keepsakes
import ../presses { MoveButton, Press }
import ../rules/evening { most_nerve }
import ../rules/gestures { Gesture, meaning, says }
import ../rules/sight { Sight }
import ../rules/warnings
import ../words/narration

pub view Choices(seen: Sight) {
  <section class="choices" aria-label="Your move">
    <div class="nerve">
      <strong>"Nerve"</strong>
      <span class="hearts" role="img" aria-label="{seen.nerve} of {most_nerve}">
        for heart in 0..most_nerve {
          <Icon name={icons.heart} class={if heart < seen.nerve { "full" } else { "spent" }}/>
        }
      </span>
      <small>"Sit out a shot to get one back."</small>
    </div>
    for slot, gesture in cinema.as_shot_began.offered() key slot {
      <Choice
        seen={cinema.as_shot_began}
        gesture={gesture}
        number={slot + 1}
        made={seen.now.your_gesture()}
      />
    }
    <MoveButton id="next" class="next" on.press={presses.move_on(value)}>
      if seen.now.move is none { "Just watch" } else { "Next shot" }
    </MoveButton>
  </section>
}

fn choose(gesture: Gesture, press: Press) {
  presses.make(gesture, press)

  // The button is about to be disabled, so someone who pressed it by a key needs somewhere to be.
  if not press.is_by_pointer and cinema.seen.now.move is not none { Window.focus("next") }
}

view Choice(seen: Sight, gesture: Gesture, number: Int, made: Gesture?) {
  live scene = seen.now.scene
  live obstacle = seen.obstacle(gesture)
  live cost = seen.nerve_for(gesture)
  live has_warning = keepsakes.shows_warnings and warnings.applies(seen, gesture)

  <MoveButton
    class="plain choice says-{says(gesture, @scene).name}"
    class.made={made == some(gesture)}
    class.warned={@has_warning}
    aria-label={narration.label(gesture, seen)}
    aria-describedby="about-{gesture.name}"
    disabled={@obstacle is not none or made is not none}
    on.press={choose(gesture, value)}
  >
    <kbd>{number}</kbd>
    <strong>{narration.label(gesture, seen)}</strong>
    <span class="about" id="about-{gesture.name}">
      if @obstacle is some(obstacle) {
        <span class="alibi">{narration.explain(obstacle, gesture, seen)}</span>
      } else if seen.is_away() and gesture == :sit_back {
        <span class="alibi">"Let them be."</span>
      } else {
        <span class="alibi">
          if gesture == :linger and seen.is_holding_hands() {
            "Because you can."
          } else {
            {narration.alibi(gesture, @scene)}
          }
        </span>
        <span class="says">{narration.message(gesture, says(gesture, @scene))}</span>
        if @has_warning {
          <span class="caution">
            <Icon name={icons.triangle_alert}/><small>"might be too much"</small>
          </span>
        }
        <span class="gauge" style.width="{meaning(gesture, @scene) * 4}%"></span>
        if @cost > 0 {
          <span class="cost" role="img" aria-label="Takes {@cost} nerve">
            for _ in 0..@cost { <Icon name={icons.heart} class="full"/> }
          </span>
        }
      }
    </span>
  </MoveButton>
}
