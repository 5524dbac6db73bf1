import random
import ./beat { Beat }
import ./companion { Companion, Whim }
import ./evening { Evening }
import ./film { Film, Shot }
import ./gestures { Gesture, Scene }
import ./mind { Feeling, Manner }
import ./script { Staging }

// With this whim they mean nothing, and only a fright or a dull stretch moves them.
pub const shy: Whim = 97

// With this one they make the boldest gesture that they dare.
pub const eager: Whim = 1

// An evening with a film of just these scenes.
pub fn staged(
  arrived: Feeling,
  scenes: List<Scene>,
  whims: List<Whim> = [shy],
  manner: Manner = :straightforward,
) -> Evening {
  shots = scenes.map(scene => Shot {
    staging: Staging.all.first_where(staging => staging.scene == scene) else panic("no staging"),
    subtitle: scene.label,
  })

  guest = Companion { name: "Kit", arrived, habit: :hungry, whims, manner }
  Evening(
    Film { title: "A Test", genre: :manor, shots },
    guest,
    is_blind: manner != :straightforward,
  )
}

// A ticket's evening as it is in the lobby. The page makes this choice with code of its own.
pub fn fresh_evening(ticket: Int, is_blind: Bool) -> Evening {
  if is_blind { evening.for_blind_ticket(ticket) } else { evening.for_ticket(ticket) }
}

// Tries one gesture in each shot, or sits it out.
pub fn play(edit date: Evening, moves: List<Gesture?>) {
  for move in moves {
    if move is some(gesture) { date.act(gesture) }
    date.advance()
  }
}

// Plays a ticket's whole film, going round the moves as often as it takes.
pub fn played_out(ticket: Int, moves: List<Gesture?>) -> Evening {
  var date = evening.for_ticket(ticket)
  while not date.is_over { play(edit date, moves + [none]) }
  date
}

// The gestures that the keys 1 to 6 make just now.
pub fn gestures_by_key(date: Evening) -> List<Gesture> {
  armrest: Gesture = if date.yours.hand is :armrest | :open { :linger } else { :rest }
  [:glance, :popcorn, :lean, armrest, :offer, :sit_back]
}

// A ticket's evening after one key for each shot, where a dot sits the shot out.
pub fn after_keys(ticket: Int, keys: Str) -> Evening {
  var date = evening.for_ticket(ticket)
  play_keys(edit date, keys)
  date
}

pub fn play_keys(edit date: Evening, keys: Str) {
  for key in keys.chars {
    play(edit date, [key.to_digit(10).map(digit => gestures_by_key(date)[digit - 1])])
  }
}

// Seats the ordinary ticket's companion in a blind date with this manner, and plays the whole film.
// Any shots that are left after the keys are sat out.
pub fn with_manner(ticket: Int, manner: Manner, keys: Str) -> Evening {
  usual = evening.for_ticket(ticket)
  var date = Evening(usual.film, Companion { ..usual.companion, manner }, is_blind: true)
  play_keys(edit date, keys.pad_end(20, '.'))
  date
}

// The numbers of the shots that fit, counting from 1.
pub fn shots_where(date: Evening, fits: fn(Beat) -> Bool) -> List<Int> {
  beats = date.beats()
  List.filled_by(beats.size, at => at + 1).filter(shot => fits(beats[shot - 1]))
}

// A key for each shot, where a dot sits it out. Each `stream` gives other keys for the same ticket.
pub fn random_keys(ticket: Int, stream: Int, among: Str = ".123456") -> Text {
  var rng = random.stream(ticket, stream)
  List.filled_by(20, _ => among[rng.below(among.size)]).utf8_lossy()
}
