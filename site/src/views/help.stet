import icons { Icon }
import widgets/dialog { Dialog }
import widgets/shortcuts
import ../cinema
import ../keys
import ../rules/companion { Habit }
import ../rules/gestures { Gesture, Scene, says }
import ../rules/mind { Manner }
import ../words/narration

pub view Help() {
  <Dialog class="help" aria-label="How to play" on.close={cinema.set_help(false)}>
    <h2 tabindex="-1" autofocus>"How to play"</h2>
    <p>
      "You get one gesture in each shot. The weaker your excuse, the more it says, and the more nerve it takes. Sit a shot out, and your nerve comes back while your hand creeps home."
    </p>
    <p class="warnings">
      "If you ask the lobby to warn you, "
      <span role="img" aria-label="a warning triangle"><Icon name={icons.triangle_alert}/></span>
      " marks each gesture that might be too much, and one without it never makes them draw away. The mark doesn't know how they feel, so someone who likes you may welcome the gesture anyway."
    </p>
    <h3>"Reading them"</h3>
    <ul>
      <li>
        "If they return a gesture, you gain some nerve and can go a little further. If they go still, don't."
      </li>
      <li>"They never draw away from a gesture that they made themselves in the same shot."</li>
      <li>"If it isn't their habit, and their excuse is less than perfect, they meant it."</li>
      <li>
        "If they mean something that says a great deal, hiding behind the film is no answer. A gesture that they put down to the film lets it drop, just as sitting still does. After a mere hint, it costs nothing."
      </li>
      <li>"If they draw away, give them room. Only they can come back."</li>
      <li>
        "Small things can warm them: a laugh, a fright or the popcorn, shared. But some people only want a friend, and reading that right is a good ending too."
      </li>
    </ul>
    <h3>"Blind dates"</h3>
    <p>
      "You aren't told their habit or their manner. Outside, you say how they feel and which gestures they meant, and the walk home marks you. Each manner is equally likely, whatever they feel. So a returned gesture may be only friendly, and someone who goes still may be smitten."
    </p>
    <ul class="manners">
      for manner in Manner.all {
        <li><strong>"{manner.name}:"</strong>" {narration.describe(manner)}"</li>
      }
    </ul>
    <h3>"The four habits"</h3>
    <ul class="habits">
      for habit in Habit.all {
        <li><strong>"{habit.label}:"</strong>" someone who {habit.tip}."</li>
      }
    </ul>
    <h3>"What the film covers"</h3>
    <ul class="scenes">
      for scene in Scene.all {
        <li class="tone-{scene.name}"><strong>"{scene.label}:"</strong>" covers {cover(scene)}"</li>
      }
    </ul>
    <div class="wide-only">
      <h3>"Keys"</h3>
      <shortcuts.Sheet class="keys" commands={keys.commands}/>
    </div>
    <button class="primary" on.click={cinema.set_help(false)}>"Back to my seat"</button>
  </Dialog>
}

// The gestures that prove little in this scene.
fn cover(scene: Scene) -> Text {
  covered = Gesture.all.filter(gesture => says(gesture, scene) == :little)
  if covered.size == Gesture.all.size { return "everything" }
  if covered.is_empty() {
    return if scene == :silence { "nothing at all" } else { "nothing fully" }
  }

  covered.map(noun).join(", ")
}

table noun(gesture: Gesture) -> Text {
  :glance   => "a glance"
  :popcorn  => "popcorn"
  :lean     => "a lean"
  :rest     => "the armrest"
  :linger   => "staying put"
  :offer    => "an open hand"
  :sit_back => "sitting back"
}
