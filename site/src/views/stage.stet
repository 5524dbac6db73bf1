// The screen, the seats beneath it, and a caption that says what you can see.
import ../art/head { Expression }
import ../art/picture { Picture }
import ../art/seats { Seats, Sitter }
import ../cinema
import ../rules/evening { Evening }
import ../rules/film
import ../rules/gestures { Scene, excuse }
import ../words/narration

pub view Stage() {
  live is_running = cinema.phase == :film

  <section class="stage" aria-label="The cinema">
    <div class="screen">
      if @is_running { <Shot date={cinema.date}/> } else { <TitleCard date={cinema.date}/> }
      if @is_running { <Timer/> }
      <div class="curtain left" class.open={@is_running}></div>
      <div class="curtain right" class.open={@is_running}></div>
    </div>
    <div class="audience">
      <Couple date={cinema.date} scene={if @is_running { cinema.date.now.scene } else { none }}/>
      <span class="name you">"You"</span>
      <span class="name them">{cinema.date.companion.name}</span>
    </div>
    <div class="caption" role="status">
      if @is_running { <Caption date={cinema.date}/> } else { <Tip date={cinema.date}/> }
    </div>
  </section>
}

view Shot(date: Evening) {
  <Picture key={date.past.size} genre={date.film.genre} shot={date.shot()}/>
  <div aria-live="polite" aria-atomic="true">
    <p class="scene tone-{date.now.scene.name}">{date.now.scene.label}</p>
    <p class="subtitle">{date.shot().subtitle}</p>
  </div>
}

view Timer() {
  <div
    class="timer tone-{cinema.date.now.scene.name}"
    style.scale="{cinema.share_of_shot_left} 1"
  ></div>
  if cinema.is_paused {
    <p class="waiting">"The film waits for you"</p>
  } else if cinema.date.past.is_empty() {
    <p class="waiting">"The clock starts with the next shot"</p>
  }
}

view TitleCard(date: Evening) {
  <Picture genre={date.film.genre} shot={film.Shot { staging: :stillness, subtitle: "" }}/>
  <hgroup class="title-card"><p>"Tonight's feature"</p><h2>{date.film.title}</h2></hgroup>
}

view Couple(date: Evening, scene: Scene?) {
  <Seats
    you={Sitter { look: cinema.your_look, pose: date.yours, expression: face(date, scene) }}
    them={Sitter { look: cinema.their_look, pose: date.theirs, expression: face(date, scene) }}
    scene={scene}
    description="You and {date.companion.name}, with an armrest between you"
  />
}

// The two of you are shy in the same way, so you always wear the same face.
fn face(date: Evening, scene: Scene?) -> Expression {
  if date.is_away() { return :uneasy }
  match date.now.move?.reaction {
    some(:returned | :took_hand) => :glad
    some(:noticed) => :flustered
    else => watching(scene, date.is_holding_hands())
  }
}

table watching(scene: Scene?, is_holding_hands: Bool) -> Expression {
  some(:fright)                   | _    => :scared
  some(:joke)                     | _    => :laughing
  _                               | true => :glad
  some(:suspense) or some(:chase) | _    => :tense
  some(:dull)                     | _    => :bored
  _                               | _    => :calm
}

view Tip(date: Evening) {
  <p class="tip"><strong>{date.companion.name}</strong>" {date.companion.habit.tip}."</p>
  <p class="aside">"So when you see that, it may mean nothing."</p>
}

view Caption(date: Evening) {
  <p class="opening">
    <span>{narration.opening(date)}</span>
    if date.now.their_gesture() is some(gesture) {
      " "
      <small class="excuse">{excuse(gesture, date.now.scene).label}</small>
      if gesture == date.companion.habit.gesture { " " <small class="excuse">"their habit"</small> }
    }
  </p>
  if date.now.move is some(move) {
    <p class="outcome {move.reaction.name}">{narration.outcome(date, move)}</p>
  }
}
