// The page's state: tonight's evening, and how far it has got.
import router
import ./rules/evening
import ./rules/gestures { Gesture }

const highest_ticket = 99_999

pub type Phase = lobby | film | corner

pub var ticket = ticket_in_address() else any_ticket()
pub var date = evening.for_ticket(@ticket)
var has_begun = false

// The buttons are drawn from this, so that they don't change their words under your finger.
pub var as_shot_began = @date

pub live phase: Phase = if not @has_begun {
  :lobby
} else if @date.is_over {
  :corner
} else {
  :film
}

fn ticket_in_address() -> Int? {
  number = try (try router.query("ticket")).to_int()
  if 1 <= number <= highest_ticket { number } else { none }
}

fn any_ticket() -> Int { 1 + Random.below(highest_ticket) }

pub fn dim_the_lights() { @has_begun = true }

pub fn make(gesture: Gesture) { @date.act(gesture) }

pub fn next_shot() {
  @date.advance()
  @as_shot_began = @date
}
