// The clock that ends each shot.
import ./cinema
import ./presses

const shot_seconds = 8.0

// After a gesture there's at least this long to see how it was taken.
const reaction_seconds = 3.5

var seconds_left = shot_seconds
pub live share_of_shot_left = @seconds_left / shot_seconds

// The first shot always waits, so that there's time to read the buttons.
live is_rolling = cinema.phase == :film
  and not cinema.is_paused
  and not cinema.shows_help
  and cinema.shot_number > 0

task roll {
  run while @is_rolling

  var last_frame = await Window.next_frame()
  loop {
    now = await Window.next_frame()

    // A hidden tab gets no frames, so a long gap counts as a short one.
    @seconds_left -= min(now - last_frame, 250.0) / 1000.0
    last_frame = now
    if @seconds_left <= 0.0 {
      cinema.end_the_shot()
      presses.let_the_cut_sink_in()
    }
  }
}

pub fn restart_the_clock() { @seconds_left = shot_seconds }

pub fn leave_time_to_react() { @seconds_left = max(@seconds_left, reaction_seconds) }
