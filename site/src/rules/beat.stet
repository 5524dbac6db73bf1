// What passed between the two of you during one shot, and the events that can come of it.
import ./gestures { Gesture, Scene, says }
import ./mind { Feeling, Reaction, Signal, Sureness }

// These are the only things that change how your companion feels.
pub table Event    | shift: Int | story: Str {
  laughed_together | 1          | "You shared a laugh"
  huddled          | 1          | "You were frightened together"
  brushed_fingers  | 1          | "Your fingers met in the popcorn"
  answered         | 1          | "You answered when they took a risk"
  gave_room        | 1          | "You gave them room"
  left_hanging     | -1         | "They took a risk, and you let it drop"
  crowded          | -3         | "It was too much, too soon"
}

// Where they were as a shot began.
pub type Presence = near | hand_in_hand | away | just_back

pub data Move { gesture: Gesture, reaction: Reaction }

// `feeling` and `is_guard_up` are as the shot began, and `sureness` is theirs after all that's in
// the beat.
pub data Beat {
  scene: Scene,
  feeling: Feeling,
  sureness: Sureness,
  presence: Presence = :near,
  is_guard_up: Bool = false,
  signal: Signal? = none,
  move: Move? = none,
  event: Event? = none,
}

pub fn Beat.shift(self) -> Int {
  claim if @event is some(event) { result == event.shift } else { result == 0 }

  @event?.shift else 0
}

pub fn Beat.their_gesture(self) -> Gesture? { @signal?.gesture }

pub fn Beat.your_gesture(self) -> Gesture? { @move?.gesture }

// Whether they meant something, with too little excuse to hide behind. Nothing is a risk once
// you're holding hands.
pub fn Beat.they_took_a_risk(self) -> Bool {
  // What the film or their habit made them do is never held against you.
  claim if result {
    @signal is some(signal)
      and signal.is_meant
      and gestures.excuse(signal.gesture, @scene) != :perfect
  }

  // But whatever they mean in silence is a risk.
  claim if @scene == :silence and @presence != :hand_in_hand {
    result == (@signal?.is_meant else false)
  }

  if @presence == :hand_in_hand { return false }
  @signal is some(signal) and signal.is_meant and says(signal.gesture, @scene) != :little
}

pub fn Beat.they_took_a_big_risk(self) -> Bool {
  @they_took_a_risk() and @signal is some(signal) and says(signal.gesture, @scene) == :great_deal
}

// Whether you met a risk that said a great deal with a gesture that they put down to the film. To
// them, that's no answer.
pub fn Beat.you_dodged_a_risk(self) -> Bool {
  claim result == (@move?.reaction == some(:excused) and @bears_out(:left_hanging))

  // It can't happen in a fright, or once you're holding hands.
  claim if @scene == :fright or @presence == :hand_in_hand { not result }

  @they_took_a_big_risk() and @move?.reaction == some(:excused)
}

// Once you're holding hands, a gesture that the film excuses is just something that you share.
pub fn Beat.is_shared(self) -> Bool {
  @presence == :hand_in_hand and @move?.reaction == some(:excused)
}

// Giving room to someone who has drawn away doesn't count as sitting back here.
pub fn Beat.you_sat_back_perfectly_excused(self) -> Bool {
  @move == some(Move { gesture: :sit_back, reaction: :let_go })
    and gestures.excuse(:sit_back, @scene) == :perfect
}

// Hand in hand, leaving your hand where it is means squeezing the other's.
pub fn Beat.is_squeeze(self, gesture: Gesture) -> Bool {
  @presence == :hand_in_hand and gesture == :linger
}

// Whether they like you, and their guard keeps them from showing it.
pub fn Beat.is_holding_back(self) -> Bool { @is_guard_up and @feeling != :friendly }

// The events that this beat amounts to, with the weightiest first. It's asked once your move is
// made, or the shot is over.
pub fn Beat.find_events(self) -> List<Event> {
  // Nothing happens to their feelings unless one of you does something.
  claim if @move is none and @signal is none { result.is_empty() }

  // They only cool if you overstep, or if you don't answer something that they really risked.
  claim if result.any(event => event.shift < 0) {
    @move?.reaction == some(:drew_away)
      or (@they_took_a_risk() and (@move is none or @your_gesture() == some(:sit_back)))
      or @you_dodged_a_risk()
  }

  // Nothing that you share in the same shot makes up for a dodged risk.
  claim if @you_dodged_a_risk() { result.first() == some(:left_hanging) }

  // While their guard is up, nothing warms them but being given room.
  claim if @is_guard_up { result.all(event => event.shift < 0 or event == :gave_room) }

  // The walk home names each event, so what it says has to have happened. Nor is one missed.
  claim every event: Event { result.has(event) == @bears_out(event) }

  move = @move else return @events_if_unanswered()
  if move.reaction == :drew_away { return [:crowded] }
  if move.reaction == :relieved { return [:gave_room] }
  if move.gesture == :sit_back { return @events_if_unanswered() }
  if @is_guard_up {
    return if @you_dodged_a_risk() { [:left_hanging] } else { [] }
  }

  shared: List<Event> = match (@scene, move.gesture, @their_gesture()) {
    (_, :popcorn, some(:popcorn)) => [:brushed_fingers]
    (:joke, :glance | :lean, _) => [:laughed_together]
    (:fright, :lean | :rest | :linger | :offer, some(_)) => [:huddled]
    else => []
  }

  if @you_dodged_a_risk() { return [Event.left_hanging] + shared }
  if @they_took_a_risk() and move.reaction != :excused { [Event.answered] + shared } else { shared }
}

// Whether the event's story is true of this beat.
pub spec fn Beat.bears_out(self, event: Event) -> Bool {
  reaction = @move?.reaction
  are_apart = reaction is some(:drew_away | :relieved)
  is_toward = @move is some(move) and move.gesture != :sit_back and not are_apart
  is_welcome = is_toward and not @is_guard_up
  match event {
    :laughed_together => is_welcome and @scene == :joke and @your_gesture() is some(:glance | :lean)
    :huddled => is_welcome
      and @scene == :fright
      and @signal is not none
      and @your_gesture() is not some(:glance | :popcorn)
    :brushed_fingers =>
      is_welcome and @your_gesture() == some(:popcorn) and @their_gesture() == some(:popcorn)
    :answered => is_welcome and @they_took_a_risk() and reaction != some(:excused)
    :gave_room => reaction == some(:relieved)
    :left_hanging => (not is_toward or reaction == some(:excused))
      and not are_apart
      and @they_took_a_risk()
      and @their_gesture() is some(theirs)
      and says(theirs, @scene) == :great_deal
    :crowded => reaction == some(:drew_away)
  }
}

fn Beat.events_if_unanswered(self) -> List<Event> {
  if @they_took_a_big_risk() { [:left_hanging] } else { [] }
}
