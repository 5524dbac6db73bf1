// The page's state: tonight's evening, and how far it has got. Every move is made here.
import router
import ./art/look
import ./keepsakes
import ./kept_evening
import ./projector
import ./rules/diary { Diary }
import ./rules/ending { Parting }
import ./rules/evening { Evening }
import ./rules/gestures { Gesture }
import ./rules/reading { Reading }
import ./rules/sight
import ./tickets { Ticket }

pub type Finished = Evening where it.is_over

// Only the walk home is given the evening itself, with all that they felt.
pub type Phase = lobby | film | corner | walk_home(Finished, Parting)

// This stays here and private, since a view that had it could give their feelings away.
fn fresh_evening(chosen: Ticket) -> Evening {
  if chosen.is_blind {
    evening.for_blind_ticket(chosen.number)
  } else {
    evening.for_ticket(chosen.number)
  }
}

live kept = kept_evening.slot(on.outside_change: resume())

pub var ticket = tickets.in_address() else tickets.any_ticket(tickets.is_blind_in_address())
var has_begun = kept_for_the_address() is not none
var played = kept_for_the_address() else Diary()

// The evening isn't a var, so a control can change it only by what it writes in the diary.
live start = fresh_evening(@ticket)
live date = @played.evening(@start)

pub live seen = sight.of(@date)

// This counts from 0.
pub live shot_number = @date.past.size

pub live your_look = look.generate(keepsakes.look_seed)
pub live their_look = look.generate(@ticket.look_seed())

// The buttons are drawn from this, so that they don't change their words under your finger.
pub live as_shot_began = sight.of(@played.as_shot_began(@start))

pub live answers = @played.reading else Reading {}
pub live has_questions_left = @seen.is_blind() and not @answers.is_complete(@seen)

pub live phase: Phase = match @played.parting {
  _ if not @date.is_over => if @has_begun { :film } else { :lobby }
  some(parting) => :walk_home(@date, parting)
  none => :corner
}

// A paused film waits at each shot for as long as you like, and you can still make your move. One
// that's resumed starts paused.
pub var is_paused = @phase == :film
pub var shows_help = false

// Back and Forward can change the address without loading the page again.
task follow_the_address {
  restart on router.url

  if tickets.in_address() is some(named) and named != @ticket {
    enter_the_lobby(named)
    resume()
    if not @has_begun { Window.focus("begin") }
  }
}

fn kept_for_the_address() -> Diary? {
  named = try tickets.in_address()
  found = try @kept.diary_for(named)
  if found.is_possible(fresh_evening(named)) { found } else { none }
}

// A second tab on the same evening keeps up by this too, so that it can't undo the first one's
// moves.
fn resume() {
  @played = kept_for_the_address() else return
  @has_begun = true
  projector.restart_the_clock()
  if @phase == :film { @is_paused = true }
}

fn keep() { @kept.keep(@ticket, @played) }

// This is like opening the other ticket's address, so if that evening is kept, you return to it.
pub fn set_blind(is_blind: Bool) {
  @ticket.is_blind = is_blind
  router.replace(@ticket.address())
  resume()
}

pub fn dim_the_lights() {
  @has_begun = true
  router.replace(@ticket.address())
  keep()
}

pub fn set_paused(is_paused: Bool) { @is_paused = is_paused }

pub fn set_help(is_shown: Bool) { @shows_help = is_shown }

// Buttons and keys reach this and `end_the_shot` only through presses.stet.
pub fn make(gesture: Gesture) {
  if @date.obstacle(gesture) is not none { return }
  @played.make(gesture)
  keep()
  projector.leave_time_to_react()
}

pub fn end_the_shot() {
  if @date.is_over { return }
  @played.next_shot()
  keep()
  projector.restart_the_clock()
}

pub fn answer(new_answers: Reading) {
  @played.answer(new_answers)
  keep()
}

pub fn part_with(parting: Parting) {
  if @phase != :corner or @has_questions_left { return }
  @played.part_with(parting)
  keep()
  keepsakes.remember(ending.of(@date, parting))
  if @date.is_blind {
    keepsakes.count_blind_date(@ticket.number, reading.mark(@answers, @date).is_flawless())
  }

  Window.scroll("html", 0, 0)
}

pub fn go_again(new_ticket: Ticket) {
  @kept.discard()
  enter_the_lobby(new_ticket)
  Window.focus("begin")
}

fn enter_the_lobby(new_ticket: Ticket) {
  @ticket = new_ticket
  @has_begun = false
  @played = Diary()
  router.replace(new_ticket.address())
  Window.scroll("html", 0, 0)
}
