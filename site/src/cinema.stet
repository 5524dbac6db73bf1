// The page's state: tonight's evening, and how far it has got.
import json { Json }
import router
import storage
import widgets/toasts
import ./art/look
import ./keepsakes
import ./rules/diary { Diary }
import ./rules/ending { Parting }
import ./rules/evening { Evening }
import ./rules/gestures { Gesture }
import ./rules/reading { Reading }
import ./rules/sight
import ./sound/speakers

const highest_ticket = 99_999
const shot_seconds = 8.0

// After a gesture there's at least this long to see how it was taken.
const reaction_seconds = 3.5

// A press this soon after the clock's cut may have been meant for the shot before.
const time_to_notice = 500ms

pub type Finished = Evening where it.is_over

// Only the walk home is given the evening itself, with all that they felt.
pub type Phase = lobby | film | corner | walk_home(Finished, Parting)

// A blind ticket is a different evening from the ordinary one with its number.
pub data Ticket { number: Int, is_blind: Bool }

pub fn Ticket.address(self) -> Href {
  if @is_blind { "?ticket={@number}&blind=1" } else { "?ticket={@number}" }
}

fn Ticket.evening(self) -> Evening {
  if @is_blind { evening.for_blind_ticket(@number) } else { evening.for_ticket(@number) }
}

// The browser keeps one evening, the latest played. It has only your moves, and none of their
// feelings.
data Kept { ticket: Int, diary: Diary, is_blind: Bool = false }
Kept is Json

const kept_key = "evening"

// Stet's notice of a failed save would cover the buttons after every move, so `keep` says it once.
live kept = storage.slot<Kept?>(kept_key, none, shows_notice: false, on.outside_change: resume())

pub var ticket = ticket_in_address() else any_ticket(is_blind_in_address())
var has_begun = kept_for_the_address() is not none
var played = kept_for_the_address() else Diary()

// The evening isn't a var, so a control can change it only by what it writes in the diary.
live start = @ticket.evening()
live date = @played.evening(@start)

pub live seen = sight.of(@date)
pub live your_look = look.generate(keepsakes.look_seed)

pub live their_look =
  look.generate(@ticket.number + (if @ticket.is_blind { highest_ticket } else { 0 }))

// The buttons are drawn from this, so that they don't change their words under your finger.
pub live as_shot_began = sight.of(@played.as_shot_began(@start))

pub live answers = @played.reading else Reading {}
pub live has_questions_left = @seen.is_blind() and not @answers.is_complete(@seen)

var seconds_left = shot_seconds

pub live phase: Phase = match @played.parting {
  _ if not @date.is_over => if @has_begun { :film } else { :lobby }
  some(parting) => :walk_home(@date, parting)
  none => :corner
}

// A paused film waits at each shot for as long as you like, and you can still make your move. One
// that's resumed starts paused.
pub var is_paused = @phase == :film
pub var shows_help = false

// The first shot always waits, so that there's time to read the buttons.
pub live is_rolling =
  @phase == :film and not @is_paused and not @shows_help and not @date.past.is_empty()

pub live share_of_shot_left = @seconds_left / shot_seconds

task run_projector {
  run while @is_rolling

  var last_frame = await Window.next_frame()
  loop {
    now = await Window.next_frame()

    // A hidden tab gets no frames, so a long gap counts as a short one.
    @seconds_left -= min(now - last_frame, 250.0) / 1000.0
    last_frame = now
    if @seconds_left <= 0.0 {
      end_the_shot()
      let_the_cut_sink_in()
    }
  }
}

action let_the_cut_sink_in() {
  restart if running

  await sleep(time_to_notice)
}

live shot_number = @date.past.size

// What was on the screen as a press of a button or a key began. Every move has to bring one.
pub type Press { ticket: Ticket, shot_number: Int, is_too_soon: Bool }

pub fn begin_press() -> Press {
  Press { ticket: @ticket, shot_number: @shot_number, is_too_soon: let_the_cut_sink_in.running }
}

fn counts(press: Press) -> Bool {
  press.ticket == @ticket and press.shot_number == @shot_number and not press.is_too_soon
}

// A browser allows no sound until a click or a key press, and a reload comes with neither.
var may_sound = false
live is_audible = @may_sound and @phase == :film and not keepsakes.is_muted

task play_score {
  restart on @shot_number, @is_audible

  if @is_audible { speakers.play(@seen.now.scene) } else { speakers.hush() }
}

// Back and Forward can change the address without loading the page again.
task follow_the_address {
  restart on router.url

  if ticket_in_address() is some(named) and named != @ticket {
    enter_the_lobby(named)
    resume()
    if not @has_begun { Window.focus("begin") }
  }
}

fn is_blind_in_address() -> Bool { router.query("blind") == "1" }

fn ticket_in_address() -> Ticket? {
  number = try (try router.query("ticket")).to_int()
  if not (1 <= number <= highest_ticket) { return none }
  Ticket { number, is_blind: is_blind_in_address() }
}

fn kept_for_the_address() -> Diary? {
  // After a failed save, the slot still holds an evening that the browser doesn't.
  if @kept.has_failed { return none }
  named = try ticket_in_address()
  found = try @kept.value
  if found.ticket != named.number or found.is_blind != named.is_blind { return none }
  if found.diary.is_possible(named.evening()) { found.diary } else { none }
}

// A second tab on the same evening keeps up by this too, so that it can't undo the first one's
// moves.
fn resume() {
  @played = kept_for_the_address() else return
  @has_begun = true
  @seconds_left = shot_seconds
  if @phase == :film { @is_paused = true }
}

fn keep() {
  had_failed = @kept.has_failed
  @kept.set(Kept { ticket: @ticket.number, diary: @played, is_blind: @ticket.is_blind })
  if not @kept.has_failed { return }

  // Going back to an older save would take back a gesture.
  discard()
  if not had_failed {
    toasts.show("This browser can't keep the evening, so a reload will lose it.")
  }
}

fn discard() { _ = Storage.set(:local, kept_key, none) }

pub fn any_ticket(is_blind: Bool) -> Ticket {
  Ticket { number: 1 + Random.below(highest_ticket), is_blind }
}

// This is like opening the other ticket's address, so if that evening is kept, you return to it.
pub fn set_blind(is_blind: Bool) {
  @ticket.is_blind = is_blind
  router.replace(@ticket.address())
  resume()
}

pub fn dim_the_lights() {
  @has_begun = true
  router.replace(@ticket.address())
  keep()
}

pub fn allow_sound() { @may_sound = true }

pub fn set_paused(is_paused: Bool) { @is_paused = is_paused }

pub fn set_help(is_shown: Bool) { @shows_help = is_shown }

pub fn make(gesture: Gesture, press: Press) {
  if not counts(press) or @date.obstacle(gesture) is not none { return }
  @played.make(gesture)
  keep()
  @seconds_left = max(@seconds_left, reaction_seconds)
}

pub fn move_on(press: Press) {
  if counts(press) { end_the_shot() }
}

fn end_the_shot() {
  if @date.is_over { return }
  @played.next_shot()
  keep()
  @seconds_left = shot_seconds
}

pub fn answer(new_answers: Reading) {
  @played.answer(new_answers)
  keep()
}

pub fn part_with(parting: Parting) {
  if @phase != :corner or @has_questions_left { return }
  @played.part_with(parting)
  keep()
  keepsakes.remember(ending.of(@date, parting))
  if @date.is_blind {
    keepsakes.count_blind_date(@ticket.number, reading.mark(@answers, @date).is_flawless())
  }

  Window.scroll("html", 0, 0)
}

pub fn go_again(new_ticket: Ticket) {
  discard()
  enter_the_lobby(new_ticket)
  Window.focus("begin")
}

fn enter_the_lobby(new_ticket: Ticket) {
  @ticket = new_ticket
  @has_begun = false
  @played = Diary()
  router.replace(new_ticket.address())
  Window.scroll("html", 0, 0)
}
