// What's said before the lights go down.
import ../cinema
import ../keepsakes

pub view Lobby(name: Str) {
  <section class="lobby">
    <h2>"A first date. Two shy people. One armrest."</h2>
    <p>
      "You like " <strong class="them">{name}</strong>
      ". How they feel about you is already decided, and neither of you would dream of asking."
    </p>
    <ul>
      <li class="tone-fright">
        <strong>"Lean over in a fright,"</strong>" and it's safe. It also proves very little."
      </li>
      <li class="tone-silence">
        <strong>"Do the same in silence,"</strong>
        " and it says a great deal. Work up to it, or they may draw away."
      </li>
      <li class="tone-romance">
        <strong>"Watch what they do,"</strong>
        " and what excuse they had. On the walk home you'll hear what you were both thinking."
      </li>
    </ul>
    <label class="blind">
      <input
        type="checkbox"
        aria-label="Make it a blind date"
        aria-describedby="about-blind"
        checked={cinema.ticket.is_blind}
        on.change={choose_blind(checked)}
      />
      <span>
        <strong>"Make it a blind date"</strong>
        " "
        <small id="about-blind">"Someone else, who's harder to read."</small>
      </span>
    </label>
    <label class="warn-me">
      <input
        type="checkbox"
        checked={keepsakes.shows_warnings}
        on.change={keepsakes.set_warnings(checked)}
      />
      <span><strong>"Warn me before I go too far"</strong></span>
    </label>
    <button
      id="begin"
      class="primary"
      on.click={
        cinema.dim_the_lights()
        Window.focus("next")
        Window.scroll("html", 0, 0)
      }
    >
      "Dim the lights"
    </button>
    <div class="options">
      <label>
        <input type="checkbox" checked={cinema.is_paused} on.change={cinema.set_paused(checked)}/>
        "The film waits for me"
      </label>
      <button class="link" on.click={keepsakes.change_look()}>"Change my look"</button>
    </div>
  </section>
}

fn choose_blind(is_blind: Bool) {
  cinema.set_blind(is_blind)
  if cinema.phase == :film { Window.focus("next") }
  if cinema.phase != :lobby { Window.scroll("html", 0, 0) }
}
