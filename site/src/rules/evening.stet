// One evening at the cinema, from the first shot to the last. Only `act` and `advance` change it.
import random
import ./beat { Beat, Event, Move, Presence }
import ./companion { Companion, is_reflex }
import ./film { Film, Shot }
import ./gestures { Gesture, Scene, nerve_needed }
import ./mind { Feeling, Manner, Mind, Reaction, Sureness }
import ./pose { Pose, are_holding_hands, at_rest, withdrawn }

pub const most_nerve = 4
const starting_nerve = 2

pub type Nerve = Int where 0 <= it <= most_nerve

// Why a gesture can't be made just now.
pub type Obstacle = already_moved | they_drew_away | out_of_place | not_enough_nerve

// `past` has a beat for each shot before the one on the screen. `away_for` counts the changes of
// shot until they come back.
pub type Evening {
  pub readonly film: Film,
  pub readonly companion: Companion,
  pub readonly is_blind: Bool,
  pub readonly past: List<Beat> = [],
  pub readonly now: Beat,
  pub readonly yours: Pose = at_rest,
  pub readonly theirs: Pose = at_rest,
  pub readonly nerve: Nerve = starting_nerve,
  pub readonly is_over: Bool = false,
  away_for: Int = 0,
}
  claim @past.size < @film.shots.size and @now.scene == @film.shots[@past.size].scene()
  claim @is_blind or @companion.manner == :straightforward
  claim @away_for >= 0 and (@away_for > 0) == (@theirs.posture == :away)
  claim if @away_for > 0 { @theirs == withdrawn }
  // Someone who has drawn away stays away for all the time that the record calls for. This binds
  // every function here, whether or not it's a method.
  claim every at, beat in @past {
    @away_for >= time_owed(beat, @past[..at]) - (@past.size - at)
  }
  claim @away_for >= time_owed(@now, @past)
  claim @yours.posture != :away
  claim if @now.move is none and not @is_over { @now.event is none }
  // However long you hide behind the film, they never do more than wonder whether you like them.
  claim @now.sureness <= mind.wondering
    or @past.any(you_showed_interest)
    or you_showed_interest(@now)
  // The record has their true feelings as each shot began, and only events that really happened.
  claim every at, beat in @past {
    beat.feeling == mind.feeling_at(@companion.arrived.starting_warmth + total_shift(@past[..at]))
  }
  claim @now.feeling == mind.feeling_at(@companion.arrived.starting_warmth + total_shift(@past))
  claim @past.all(has_a_true_event) and has_a_true_event(@now)
  // Nor is an event missed. A shot that's been played goes without one only if nothing new
  // happened.
  claim every at, beat in @past { misses_no_event(beat, @past[..at]) }
  claim if @now.move is not none or @is_over { misses_no_event(@now, @past) }
  // They can be read in every shot, and make no gesture while they're away.
  claim @past.all(beat => is_readable(beat, @companion)) and is_readable(@now, @companion)
  // The record has their guard as it stood before each shot, and so before your gesture counted.
  claim every at, beat in @past {
    beat.is_guard_up == is_guarded_after(@past[..at], @companion.manner)
  }
  claim @now.is_guard_up == is_guarded_after(@past, @companion.manner)
  claim if @now.move is none and not @is_over { @now.sureness == sureness_after(@past) }
  // No shot leaves them surer than your gesture in it could make them.
  claim every at, beat in @past { beat.sureness <= surest(beat, sureness_after(@past[..at])) }
  claim @now.sureness <= surest(@now, sureness_after(@past))
  claim @past.all(beat => is_in_character(beat, @companion.manner))
    and is_in_character(@now, @companion.manner)
  // Until you move, they're sitting as the record says: it's what the caption is written from.
  claim if @now.move is none { is_shown(@now, @theirs, @yours) }
  // Only someone who's smitten holds out a hand, and they're smitten for as long as they hold
  // yours.
  claim if @now.their_gesture() == some(:offer) { @now.feeling == :smitten }
  claim if @theirs.hand == :open and @yours.hand != :open { @now.their_gesture() == some(:offer) }
  claim if @theirs.hand == :open and @yours.hand == :open {
    @now.feeling == :smitten and @now.shift() >= 0
  }
  // They only open their hand once they're at ease, and holding yours puts them more so.
  claim if @now.their_gesture() == some(:offer) and @now.move is none and not @is_over {
    @now.scene != :fright and @now.sureness >= sureness_needed(to_open_a_hand, @past)
  }
  claim if @theirs.hand == :open and @yours.hand == :open {
    @now.sureness >= sureness_needed(while_holding_hands, @past)
  }
  // No trick works twice. Only overstepping counts every time.
  claim every event: Event { event == :crowded or times(event, @past, @now) <= 1 }
  // No method, even one that's added later, alters who they are or rewrites an earlier shot.
  claim every pub method {
    @companion == old @companion
      and @film == old @film
      and @past[..old @past.size] == old @past
      and @is_blind == old @is_blind
  }
  // Nor can one move someone who has drawn away, or narrow the gap, until their time is up.
  claim every pub method {
    if old @is_away() {
      @away_for == old @away_for - (@past.size - old @past.size)
        and (not @is_away() or @gap() >= old @gap())
    }
  }

// How sure the claims say that they have to be. These figures are kept apart from mind.stet's, so
// that a slip there breaks a proof.
const to_drop_their_guard = 30
const to_open_a_hand = 60

// Taking a hand adds at least 10. An admirer who is this sure can take even a squeeze in silence,
// which is why no gesture needs a warning while you're holding hands.
const while_holding_hands = 70

// Each time that they've drawn away, they have to be 30 surer.
spec fn sureness_needed(at_first: Int, earlier: [Beat]) -> Int {
  at_first + 30 * tally(:crowded, earlier)
}

spec fn total_shift(beats: [Beat]) -> Int { beats.sum(beat => beat.shift()) }

// For how many changes of shot this beat keeps them away.
spec fn time_owed(beat: Beat, earlier: [Beat]) -> Int {
  if beat.move?.reaction != some(:drew_away) { return 0 }
  (if beat.feeling == :smitten { 2 } else { 3 }) + 2 * tally(:crowded, earlier)
}

spec fn has_a_true_event(beat: Beat) -> Bool {
  if beat.event is some(event) { beat.bears_out(event) } else { true }
}

spec fn misses_no_event(beat: Beat, earlier: [Beat]) -> Bool {
  beat.event is not none or every event: Event { not is_news(event, beat, earlier) }
}

spec fn is_news(event: Event, beat: Beat, earlier: [Beat]) -> Bool {
  beat.bears_out(event) and (event == :crowded or tally(event, earlier) == 0)
}

spec fn is_readable(beat: Beat, guest: Companion) -> Bool {
  signal = beat.signal else return true
  is_explained = signal.gesture == guest.habit.gesture
    or (is_reflex(signal.gesture, beat.scene)
      and gestures.excuse(signal.gesture, beat.scene) == :perfect)
  beat.presence != :away
    and (if signal.is_meant { beat.feeling != :friendly } else { is_explained })
}

pub spec fn sureness_after(beats: [Beat]) -> Sureness {
  if beats.is_empty() { 0 } else { beats[beats.size - 1].sureness }
}

spec fn surest(beat: Beat, before: Sureness) -> Sureness {
  move = beat.move else return before
  if move.reaction == :relieved { before } else { mind.weigh(before, move.gesture, beat.scene) }
}

pub spec fn is_guarded_after(beats: [Beat], manner: Manner) -> Bool {
  manner == :guarded and sureness_after(beats) < sureness_needed(to_drop_their_guard, beats)
}

// Whether all that they did in this beat is true to their manner.
spec fn is_in_character(beat: Beat, manner: Manner) -> Bool {
  reaction = beat.move?.reaction
  is_affection = manner == :affectionate
    and beat.move is some(move)
    and gestures.says(move.gesture, beat.scene) == :hint
  holds_back = reaction is not some(:returned | :took_hand)
    and (beat.shift() <= 0 or reaction == some(:relieved))
    and (if beat.signal is some(signal) {
      signal.gesture != :offer
        and (not signal.is_meant or gestures.excuse(signal.gesture, beat.scene) == :perfect)
    } else {
      true
    })

  (not beat.is_guard_up or holds_back)
    and (not is_affection or reaction is some(:returned | :drew_away | :let_go | :relieved))
    and (is_affection or beat.feeling != :friendly or reaction != some(:returned))
}

spec fn is_shown(beat: Beat, theirs: Pose, yours: Pose) -> Bool {
  (beat.presence == :away) == (theirs.posture == :away)
    and (beat.presence == :hand_in_hand) == (theirs.hand == :open and yours.hand == :open)
    and (if beat.their_gesture() is some(gesture) { theirs.shows(gesture) } else { true })
}

spec fn tally(event: Event, beats: [Beat]) -> Int { beats.count(beat => beat.event == some(event)) }

spec fn times(event: Event, past: [Beat], now: Beat) -> Int {
  tally(event, past) + (if now.event == some(event) { 1 } else { 0 })
}

// Whether you moved toward them with less than a perfect excuse.
spec fn you_showed_interest(beat: Beat) -> Bool {
  beat.move is some(move)
    and move.gesture != :sit_back
    and gestures.excuse(move.gesture, beat.scene) != :perfect
}

pub fn for_ticket(ticket: Int) -> Evening {
  claim not result.is_blind

  var rng = random.new(ticket)
  feature = film.generate(edit rng)
  guest = companion.generate(feature.shots.size, edit rng)
  Evening(feature, guest)
}

// A ticket's stream 0 makes its film and its ordinary companion, and stream 1 makes their look.
const blind_stream = 7

// The ticket's film, and someone who's drawn from other dice than anything that the ordinary ticket
// shows.
pub fn for_blind_ticket(ticket: Int) -> Evening {
  claim result.is_blind

  feature = for_ticket(ticket).film
  var rng = random.stream(ticket, blind_stream)
  guest = companion.generate(feature.shots.size, edit rng)
  Evening(feature, Companion { ..guest, manner: film.pick(Manner.all, edit rng) }, is_blind: true)
}

// The first shot is left quiet, so that you can find your seat.
pub fn Evening.new(take feature: Film, take guest: Companion, is_blind: Bool = false) -> Evening {
  require is_blind or guest.manner == :straightforward
  claim result.feeling() == guest.arrived and result.warmth() == guest.arrived.starting_warmth
  claim result.now.sureness == 0

  now = opening_beat(feature.shots[0].scene(), :near, mind_after([], guest))
  Evening { film: feature, companion: guest, is_blind, now }
}

pub fn Evening.shot(self) -> Shot { @film.shots[@past.size] }

pub fn Evening.beats(self) -> List<Beat> { @past + [@now] }

// Their warmth isn't stored. It's what they arrived with, plus the events of the story so far.
pub fn Evening.warmth(self) -> Int {
  claim result == @companion.arrived.starting_warmth + total_shift(@beats())

  @companion.arrived.starting_warmth + @past.sum(beat => beat.shift()) + @now.shift()
}

pub fn Evening.feeling(self) -> Feeling {
  // Nothing but their warmth comes into it.
  claim (result == :friendly) == (@warmth() < mind.curious_from)
  claim (result == :smitten) == (@warmth() >= mind.smitten_from)

  mind.feeling_at(@warmth())
}

// Their mind once these shots have been played.
fn mind_after(beats: [Beat], guest: Companion) -> Mind {
  Mind {
    feeling: mind.feeling_at(guest.arrived.starting_warmth + beats.sum(beat => beat.shift())),
    sureness: beats.last()?.sureness else 0,
    upsets: beats.count(beat => beat.event == some(:crowded)),
    manner: guest.manner,
  }
}

fn opening_beat(scene: Scene, presence: Presence, state: Mind) -> Beat {
  Beat {
    scene,
    feeling: state.feeling,
    sureness: state.sureness,
    presence,
    is_guard_up: state.is_guard_up(),
  }
}

// They signal and react before your gesture counts, so this leaves out the shot on the screen.
fn Evening.state_of_mind(self) -> Mind {
  proved require @now.move is none and not @is_over

  // They react and signal by how they really feel, and how sure they really are.
  claim result.feeling == @feeling() and result.sureness == @now.sureness
  claim result.upsets == tally(:crowded, @past) and result.manner == @companion.manner

  mind_after(@past, @companion)
}

// This takes in the shot on the screen, since drawing away in the last shot puts a guard back up
// for the corner.
pub fn Evening.is_guard_up(self) -> Bool {
  claim result == is_guarded_after(@beats(), @companion.manner)

  mind_after(@beats(), @companion).is_guard_up()
}

pub fn Evening.gap(self) -> Int {
  // Someone who has drawn away is out of reach, however you sit.
  claim if @is_away() { result > at_rest.distance() }

  @yours.distance() + @theirs.distance()
}

pub fn Evening.is_away(self) -> Bool { @theirs.posture == :away }

pub fn Evening.is_holding_hands(self) -> Bool {
  claim result == (@yours.hand == :open and @theirs.hand == :open)

  are_holding_hands(@yours, @theirs)
}

// Taking a hand that's held out to you takes no nerve.
pub fn Evening.nerve_for(self, gesture: Gesture) -> Int {
  if gesture == :offer and @theirs.hand == :open { 0 } else { nerve_needed(gesture, @now.scene) }
}

pub fn Evening.obstacle(self, gesture: Gesture) -> Obstacle? {
  spec is_your_move = not @is_over and @now.move is none

  // While they're away, you can always give them room, and can do nothing else.
  claim if is_your_move and @is_away() { (result is none) == (gesture == :sit_back) }

  // Otherwise you can always lean in a fright, however little nerve you have.
  claim if is_your_move and not @is_away() and @now.scene == :fright and gesture == :lean {
    result is none
  }

  // A gesture in silence isn't refused either, if you have the nerve. But you get only one a shot.
  claim if is_your_move and not @is_away() and @nerve >= 2 and gesture is :glance | :lean {
    result is none
  }

  claim if not is_your_move { result is not none }

  if @is_over or @now.move is not none { return :already_moved }
  if @is_away() {
    return if gesture == :sit_back { none } else { :they_drew_away }
  }

  if not @yours.allows(gesture, @theirs) { return :out_of_place }
  if gesture == :sit_back and @yours == at_rest and @theirs == at_rest { return :out_of_place }
  if @nerve_for(gesture) > @nerve { return :not_enough_nerve }
  none
}

// Makes your one gesture for this shot. If something's in its way, nothing happens.
pub fn Evening.act(edit self, gesture: Gesture) {
  spec before = old self
  spec is_made = before.obstacle(gesture) is none
  claim if is_made { @now.your_gesture() == some(gesture) } else { identical(self, before) }

  // Once they've drawn away, nothing that you do moves them, narrows the gap or hurries them back.
  claim if before.is_away() {
    @theirs == before.theirs and @gap() >= before.gap() and @away_for == before.away_for
  }

  // They weigh the gesture against the scene that's on the screen at that moment.
  claim if is_made and not before.is_away() {
    (@now.you_dodged_a_risk()
        or @now.sureness == mind.weigh(before.now.sureness, gesture, before.shot().scene()))
      and @now.move?.reaction == some(
        before.state_of_mind().react(gesture, before.shot().scene(), before.now.their_gesture())
      )
      and @is_away() == (@now.move?.reaction == some(:drew_away))
  }

  // Hiding from a big risk costs just what sitting still would have, however often you do it.
  claim if is_made and @now.you_dodged_a_risk() {
    @now.sureness == max(before.now.sureness - 5, 0) and times(:left_hanging, @past, @now) == 1
  }

  // Drawing away always widens the gap, however far your gesture had reached, and it lasts through
  // the whole of the next shot.
  claim if @is_away() and not before.is_away() { @gap() > before.gap() and @away_for >= 2 }

  // Your gesture shows. They come no closer unless they return it, and then that shows too.
  claim if is_made { @yours.shows(gesture) }
  claim if is_made and @now.move?.reaction is some(:returned | :took_hand) {
    @theirs.shows(gesture)
  } else {
    @theirs.distance() >= before.theirs.distance()
  }

  // Giving them room isn't held against you.
  claim if before.is_away() { @now.sureness == before.now.sureness }

  // A fright is safe.
  claim if before.shot().scene() == :fright {
    @is_away() == before.is_away() and @warmth() >= before.warmth() and @nerve >= before.nerve
  }

  claim if before.shot().scene() == :fright and gesture != :sit_back {
    @now.sureness >= before.now.sureness
  }

  // Overstepping always costs you, and the weightiest event counts unless it has happened before.
  claim if is_made and @now.find_events().first() is some(event) {
    (@now.event == some(event)) == (event == :crowded or times(event, before.past, before.now) == 0)
  }

  // What they did in this shot, and why, is already settled.
  claim @now.signal == before.now.signal and @now.presence == before.now.presence

  // Who they are and what has happened stay as they were, and only an event moves their feelings.
  claim @companion == before.companion and @film == before.film and @past == before.past
  claim @warmth() == before.warmth() or (@now.event is some(event) and @now.bears_out(event))

  if @obstacle(gesture) is not none { return }
  scene = @now.scene
  reaction = @reaction_to(gesture)
  var beat = Beat { ..@now, move: Move { gesture, reaction } }
  if beat.you_dodged_a_risk() {
    beat.sureness = after_no_answer(beat.sureness)
  } else if reaction != :relieved {
    beat.sureness = mind.weigh(beat.sureness, gesture, scene)
  }

  beat.event = fresh_event(beat, @past)

  away_for = if reaction == :drew_away { time_away(@state_of_mind()) } else { @away_for }
  courage = if reaction is :returned | :took_hand { 1 } else { 0 }
  @nerve = min(@nerve - @nerve_for(gesture) + courage, most_nerve)
  @yours = @yours.after(gesture)
  @theirs = pose_after(@theirs, gesture, reaction)
  @away_for = away_for
  @now = beat
}

fn Evening.reaction_to(self, gesture: Gesture) -> Reaction {
  proved require @now.move is none and not @is_over

  if @is_away() { return :relieved }
  @state_of_mind().react(gesture, @now.scene, @now.their_gesture())
}

fn pose_after(theirs: Pose, gesture: Gesture, reaction: Reaction) -> Pose {
  match reaction {
    :excused | :noticed | :relieved => theirs
    :returned | :took_hand => theirs.after(gesture)
    :let_go => at_rest
    :drew_away => withdrawn
  }
}

// Each event counts once in an evening, so a trick can't be repeated. Overstepping always counts.
fn fresh_event(beat: Beat, past: [Beat]) -> Event? {
  beat.find_events().first_where(event => {
    event == :crowded or not past.any(earlier => earlier.event == some(event))
  })
}

// They stay away for longer each time.
fn time_away(state: Mind) -> Int {
  (if state.feeling == :smitten { 2 } else { 3 }) + 2 * state.upsets
}

// Ends this shot, and begins the next if there is one.
pub fn Evening.advance(edit self) {
  spec before = old self
  claim @companion == before.companion and @film == before.film
  claim @past[..before.past.size] == before.past
  claim if before.is_over { identical(self, before) }
  claim if not before.is_over { @is_over or @past.size == before.past.size + 1 }

  // The shot goes into the record as it was played.
  claim is_recorded_as(before.now, @past.get(before.past.size) else @now, @now.sureness)
  claim @is_over or (@now.move is none and @now.event is none)

  // Time alone changes no feelings. Only leaving a risk of theirs unanswered does.
  claim @warmth() == before.warmth()
    or (before.now.move is none
      and before.now.they_took_a_risk()
      and @warmth() == before.warmth() - 1)

  // The event of a shot that you sat out counts too, unless it has happened before.
  claim if not before.is_over
      and before.now.move is none
      and before.now.find_events().first() is some(event) {
    times(event, @past, @now) >= 1
  }

  // Nor does time make them any surer of you. Only that same unanswered risk makes them less so.
  claim if not before.is_over and before.now.move is none and before.now.they_took_a_risk() {
    @now.sureness == max(before.now.sureness - 5, 0)
  } else {
    @now.sureness == before.now.sureness
  }

  // They come back when their own time is up, and until then the gap doesn't narrow.
  claim if before.is_away() and not @is_over { @away_for == before.away_for - 1 }
  claim if @is_away() { before.is_away() and @gap() >= before.gap() }

  // The lights coming up move nobody, so someone who is away then is still away outside.
  claim if @is_over { @theirs == before.theirs and @yours == before.yours }

  if @is_over { return }
  if @past.size + 1 == @film.shots.size {
    @now = @closed_beat()
    @is_over = true
  } else {
    @cut_to_next_shot()
    @let_them_signal()
  }
}

// Closing a beat settles only how sure they end up, and the event of a shot that you sat out.
spec fn is_recorded_as(played: Beat, recorded: Beat, sureness: Sureness) -> Bool {
  recorded == Beat { ..played, sureness, event: recorded.event }
    and (played.move is none or recorded.event == played.event)
}

// This shot's beat, as it will go into the record.
fn Evening.closed_beat(self) -> Beat {
  if @now.move is none { unanswered(@now, @past) } else { @now }
}

// A risk that gets no answer leaves them this much less sure.
const doubt = 5

fn after_no_answer(sureness: Sureness) -> Sureness { max(sureness - doubt, 0) }

fn unanswered(beat: Beat, past: [Beat]) -> Beat {
  sureness = if beat.they_took_a_risk() { after_no_answer(beat.sureness) } else { beat.sureness }
  Beat { ..beat, sureness, event: fresh_event(beat, past) }
}

fn Evening.cut_to_next_shot(edit self) {
  require @past.size + 1 < @film.shots.size

  closed = @closed_beat()
  prove misses_no_event(closed, @past)
  is_holding = @is_holding_hands()
  presence: Presence = match @away_for {
    0 => if is_holding { :hand_in_hand } else { :near }
    1 => :just_back
    else => :away
  }

  // Sitting a shot out is how you get your nerve back.
  if closed.move is none { @nerve = min(@nerve + 1, most_nerve) }
  @yours = @yours.carried_over(closed.move is not none, is_holding)
  @theirs = if presence == :away {
    withdrawn
  } else {
    @theirs.carried_over(presence != :just_back, is_holding)
  }

  @away_for = max(@away_for - 1, 0)
  @past.push(closed)
  @now = opening_beat(@film.shots[@past.size].scene(), presence, mind_after(@past, @companion))
}

fn Evening.let_them_signal(edit self) {
  proved require not @is_over and @now.move is none and @now.event is none
  proved require @yours.hand != :open or @theirs.hand == :open

  // What's recorded is what they chose, with the reason that they had.
  spec open = Gesture.all.filter(gesture => (old @theirs).allows(gesture, old @yours))
  claim if not old @is_away() {
    @now.signal == @companion.signal(@state_of_mind(), @past.size, @now.scene, open)
  }

  if @is_away() { return }
  choices = Gesture.all.filter(gesture => @theirs.allows(gesture, @yours))
  signal = @companion.signal(@state_of_mind(), @past.size, @now.scene, choices)

  // They only stay as close as they were if they mean to.
  settled = @theirs.carried_over(signal?.is_meant else false, @is_holding_hands())
  @theirs = if signal is some(made) { settled.after(made.gesture) } else { settled }
  @now.signal = signal
}

// There are only so many ways to warm them, so someone who came as a friend never leaves smitten.
pub proof fn a_friend_cant_be_won(date: Evening) {
  claim date.warmth() <= date.companion.arrived.starting_warmth + 5
  claim if date.companion.arrived == :friendly { date.feeling() != :smitten }

  warmth_comes_from_five_events(date.past)
}

proof fn warmth_comes_from_five_events(beats: [Beat]) {
  claim total_shift(beats)
    <= tally(:laughed_together, beats)
      + tally(:huddled, beats)
      + tally(:brushed_fingers, beats)
      + tally(:answered, beats)
      + tally(:gave_room, beats)

  if beats.size > 0 { warmth_comes_from_five_events(beats[..beats.size - 1]) }
}
