// The screen, the seats beneath it, and a caption that says what you can see.
import ../art/head { Expression }
import ../art/picture { Picture }
import ../art/seats { Seats, Sitter }
import ../cinema
import ../projector
import ../rules/film
import ../rules/gestures { Scene, excuse }
import ../rules/sight { Sight }
import ../words/narration

pub view Stage() {
  live is_running = cinema.phase == :film

  <section class="stage" class.running={@is_running} aria-label="The cinema">
    <div class="screen">
      if @is_running { <Shot seen={cinema.seen}/> } else { <TitleCard seen={cinema.seen}/> }
      if @is_running { <Timer/> }
      <div class="curtain left" class.open={@is_running}></div>
      <div class="curtain right" class.open={@is_running}></div>
    </div>
    <div class="audience">
      <Couple seen={cinema.seen} scene={if @is_running { cinema.seen.now.scene } else { none }}/>
      <span class="name you">"You"</span>
      <span class="name them">{cinema.seen.name}</span>
    </div>
    <div class="caption" role="status">
      if @is_running { <Caption seen={cinema.seen}/> } else { <Tip seen={cinema.seen}/> }
    </div>
  </section>
}

view Shot(seen: Sight) {
  <Picture key={seen.past.size} genre={seen.film.genre} shot={seen.shot()}/>
  <div aria-live="polite" aria-atomic="true">
    <p class="scene tone-{seen.now.scene.name}">{seen.now.scene.label}</p>
    <p class="subtitle">{seen.shot().subtitle}</p>
  </div>
}

view Timer() {
  <div
    class="timer tone-{cinema.seen.now.scene.name}"
    style.scale="{projector.share_of_shot_left} 1"
  ></div>
  if cinema.is_paused {
    <p class="waiting">"The film waits for you"</p>
  } else if cinema.seen.past.is_empty() {
    <p class="waiting">"The clock starts with the next shot"</p>
  }
}

view TitleCard(seen: Sight) {
  <Picture genre={seen.film.genre} shot={film.Shot { staging: :stillness, subtitle: "" }}/>
  <hgroup class="title-card"><p>"Tonight's feature"</p><h2>{seen.film.title}</h2></hgroup>
}

view Couple(seen: Sight, scene: Scene?) {
  <Seats
    you={Sitter { look: cinema.your_look, pose: seen.yours, expression: face(seen, scene) }}
    them={Sitter { look: cinema.their_look, pose: seen.theirs, expression: face(seen, scene) }}
    scene={scene}
    description="You and {seen.name}, with an armrest between you"
  />
}

// The two of you are shy in the same way, so you always wear the same face.
fn face(seen: Sight, scene: Scene?) -> Expression {
  if seen.is_away() { return :uneasy }
  match seen.now.move?.reaction {
    some(:returned | :took_hand) => :glad
    some(:noticed) => :flustered
    else => watching(scene, seen.is_holding_hands())
  }
}

table watching(scene: Scene?, is_holding_hands: Bool) -> Expression {
  some(:fright)                   | _    => :scared
  some(:joke)                     | _    => :laughing
  _                               | true => :glad
  some(:suspense) or some(:chase) | _    => :tense
  some(:dull)                     | _    => :bored
  _                               | _    => :calm
}

view Tip(seen: Sight) {
  if seen.habit is some(habit) {
    <p class="tip"><strong>{seen.name}</strong>" {habit.tip}."</p>
    <p class="aside">"So when you see that, it may mean nothing."</p>
  } else {
    <p class="tip">
      <strong>{seen.name}</strong>" has a habit and a manner, and nobody has told you which."
    </p>
    <p class="aside">"The help lists them. Outside, you'll be asked what you made of it all."</p>
  }
}

view Caption(seen: Sight) {
  <p class="opening">
    <span>{narration.opening(seen)}</span>
    if seen.now.their_gesture is some(gesture) {
      " "
      <small class="excuse">{excuse(gesture, seen.now.scene).label}</small>
      if seen.habit?.gesture == some(gesture) { " " <small class="excuse">"their habit"</small> }
    }
  </p>
  if seen.now.move is some(move) {
    <p class="outcome {move.reaction.name}">{narration.outcome(seen, move)}</p>
  }
}
