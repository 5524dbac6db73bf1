// When a press of a button or a key counts. It belongs to the shot that was on the screen as it
// began, and makes its move in that shot or not at all.
import ./cinema
import ./rules/gestures { Gesture }
import ./tickets { Ticket }

// How things stood as a press began. One that isn't by a pointer is by a key, or by assistive
// software.
pub type Press {
  ticket: Ticket,
  shot_number: Int,
  is_too_soon: Bool,
  pub readonly is_by_pointer: Bool,
}

fn begin_press(is_by_pointer: Bool = false) -> Press {
  Press {
    ticket: cinema.ticket,
    shot_number: cinema.shot_number,
    is_too_soon: let_the_cut_sink_in.running,
    is_by_pointer,
  }
}

fn Press.counts(self) -> Bool {
  @ticket == cinema.ticket and @shot_number == cinema.shot_number and not @is_too_soon
}

pub fn make(gesture: Gesture, press: Press) {
  if press.counts() { cinema.make(gesture) }
}

pub fn move_on(press: Press) {
  if press.counts() { cinema.end_the_shot() }
}

// A press this soon after the clock's cut may have been meant for the shot before.
const time_to_notice = 500ms

pub action let_the_cut_sink_in() {
  restart if running

  await sleep(time_to_notice)
}

// A key that's held down is one press, so its repeats begin none.
pub fn begun_by(key: KeyEvent) -> Press? {
  if key.repeat { none } else { begin_press() }
}

// A click comes only as a button is let go, so this one remembers when it went down.
pub view MoveButton(children: view(), on.press: Press, ...button) {
  var by_pointer: Press? = none
  var by_key: Press? = none

  fn key_down(key: KeyEvent) {
    if key.key is not " " | "Enter" { return }

    // Left alone, a held Enter would click again and again.
    if begun_by(key) is some(press) { @by_key = press } else { key.prevent_default() }
  }

  // The browser counts a pointer's clicks from 1, and gives any other click a count of 0.
  fn click(count: Int) {
    match count {
      // Assistive software may click with neither a pointer nor a key.
      0 => on.press(@by_key.take() else begin_press())
      1 => if @by_pointer is some(press) { on.press(press) }
      // The second half of a double click was meant for whatever was here before.
      else => {}
    }
  }

  <button
    ...
    on.pointerdown={@by_pointer = begin_press(is_by_pointer: true)}
    on.keydown={key_down(event)}
    on.blur={@by_key = none}
    on.click={click(event.click_count)}
  >
    children()
  </button>
}
