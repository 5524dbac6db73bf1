// The page's title, how far the film has got, and the projectionist's buttons.
import icons { Icon }
import ../cinema
import ../keepsakes
import ../rules/sight { Sight }

pub view TopBar() {
  <header class.in-film={cinema.phase == :film}>
    <h1>"The Shared Armrest"</h1>
    if cinema.phase == :film { <Reel seen={cinema.seen}/> }
    <div class="tools">
      if cinema.phase == :film {
        <Tool
          label={if cinema.is_paused { "Let the film roll" } else { "Pause" }}
          icon={if cinema.is_paused { icons.play } else { icons.pause }}
          on.press={cinema.set_paused(not cinema.is_paused)}
        />
      }
      <Tool
        label={if keepsakes.is_muted { "Turn the sound on" } else { "Turn the sound off" }}
        icon={if keepsakes.is_muted { icons.volume_x } else { icons.volume_2 }}
        on.press={keepsakes.set_muted(not keepsakes.is_muted)}
      />
      <Tool label="How to play" icon={icons.circle_question_mark} on.press={cinema.set_help(true)}/>
    </div>
  </header>
}

view Tool(label: Str, icon: icons.Drawing, on.press) {
  <button class="ghost icon" aria-label={label} data-tip={label} on.click={on.press()}>
    <Icon name={icon}/>
  </button>
}

// The shots that are still to come stay blank.
view Reel(seen: Sight) {
  <div class="reel">
    for at, shot in seen.film.shots key at {
      if at <= seen.past.size { <i class="seen tone-{shot.scene().name}"></i> } else { <i></i> }
    }
    <small>"Shot {seen.past.size + 1} of {seen.film.shots.size}"</small>
  </div>
}
