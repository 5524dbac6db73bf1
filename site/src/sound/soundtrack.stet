// Plays each shot's cue, while the film is on and may be heard.
import ../cinema
import ../keepsakes
import ./speakers

// A browser allows no sound until a click or a key press, and a reload comes with neither.
var is_allowed = false
live is_audible = @is_allowed and cinema.phase == :film and not keepsakes.is_muted

task play_score {
  restart on cinema.shot_number, @is_audible

  if @is_audible { speakers.play(cinema.seen.now.scene) } else { speakers.hush() }
}

pub fn allow() { @is_allowed = true }
