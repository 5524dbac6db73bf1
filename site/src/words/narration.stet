// What you can see and hear from your seat.
import ../rules/beat { Move }
import ../rules/evening { Obstacle }
import ../rules/gestures { Gesture, Says, Scene, excuse, says }
import ../rules/mind { Manner }
import ../rules/reading { Question }
import ../rules/sight { Sight }

pub fn label(gesture: Gesture, seen: Sight) -> Str {
  match gesture {
    :glance => "Steal a glance"
    :popcorn => "Reach for popcorn"
    :lean => "Lean closer"
    :rest => "Use the armrest"
    :linger => if seen.is_holding_hands() { "Squeeze their hand" } else { "Leave your hand there" }
    :offer => if seen.theirs.hand == :open { "Take their hand" } else { "Turn your palm up" }
    :sit_back if seen.is_away() => "Give them room"
    :sit_back => if seen.is_holding_hands() { "Let go" } else { "Sit back" }
  }
}

pub table message(gesture: Gesture, how_much: Says) -> Str {
  _         | :little     => "proves little"
  :sit_back | :hint       => "hints at no"
  :sit_back | :great_deal => "a clear no"
  _         | :hint       => "drops a hint"
  _         | :great_deal => "says a great deal"
}

// What you'd plead if you were asked about it.
pub table alibi(gesture: Gesture, scene: Scene) -> Str {
  :glance   | :fright         => "Anyone would look away."
  :popcorn  | :fright         => "Comfort eating."
  :lean     | :fright         => "Anyone would jump."
  :rest     | :fright         => "You had to grab something."
  :linger   | :fright         => "Too scared to move it."
  :offer    | :fright         => "A twitch of pure terror."
  :sit_back | :fright         => "You recoiled, that's all."
  _         | :silence        => "No excuse at all."
  :glance   | :joke           => "Just seeing if they got it."
  :glance   | :dull           => "Looking for a clock?"
  :glance   | _               => "A crick in your neck?"
  :popcorn  | :dull           => "What else is there to do?"
  :popcorn  | :joke or :chase => "It's that kind of scene."
  :popcorn  | _               => "Hungry? Now?"
  :lean     | :joke           => "Helpless with laughter."
  :lean     | :chase          => "Leaning into the corners."
  :lean     | :suspense       => "Bracing yourself."
  :lean     | _               => "To hear better?"
  :rest     | :chase          => "Holding on for dear life."
  :rest     | :dull           => "Just getting comfortable."
  :rest     | :suspense       => "Something to grip."
  :rest     | _               => "A tired arm?"
  :linger   | :chase          => "Still holding on."
  :linger   | :suspense       => "Frozen with dread."
  :linger   | _               => "You forgot it was there?"
  :offer    | _               => "Checking for rain?"
  :sit_back | :dull           => "Only stretching."
  :sit_back | _               => "A lumpy seat?"
}

// A button never offers an excuse where the film gives none, or denies one that it gives.
claim every gesture: Gesture {
  every scene: Scene {
    (alibi(gesture, scene) == "No excuse at all.") == (excuse(gesture, scene) == :absent)
      and (message(gesture, says(gesture, scene)) == "proves little")
        == (excuse(gesture, scene) == :perfect)
  }
}

pub fn explain(obstacle: Obstacle, gesture: Gesture, seen: Sight) -> Str {
  match obstacle {
    :already_moved => "One gesture to a shot."
    :they_drew_away => "Only they can close the gap."
    :not_enough_nerve => "You haven't the nerve."
    :out_of_place if seen.is_holding_hands() => "Your hand is taken."
    :out_of_place if gesture == :sit_back => "You already are."
    :out_of_place => "Use the armrest first."
  }
}

pub table describe(manner: Manner) -> Str {
  :straightforward => "They return a gesture only if they like you, just as on an ordinary date."
  :affectionate    => "Even as a friend, they return every hint toward them that doesn't make them draw away."
  :guarded         => "Their guard is up until they're halfway to being sure that you like them, and they need to be surer each time they draw away. While it's up they return nothing, dare only what the film excuses perfectly, and are warmed only by being given room."
}

// What they did as this shot began.
pub fn opening(seen: Sight) -> Text {
  name = seen.name
  if seen.now.presence == :away { return "{name} is keeping to the far side of the seat." }
  is_holding = seen.now.presence == :hand_in_hand
  deed = match seen.now.their_gesture {
    some(gesture) => their_gesture(name, gesture, is_holding)
    none if is_holding => "{name} is still holding your hand."
    none => "{name} is watching the film."
  }

  if seen.now.presence == :just_back { "{name} settles back to the middle. {deed}" } else { deed }
}

// What they did in a shot that the corner asks about, in the words that its caption had.
pub fn recollection(seen: Sight, question: Question) -> Text {
  their_gesture(seen.name, question.gesture, seen.glimpses()[question.at].presence == :hand_in_hand)
}

fn their_gesture(name: Str, gesture: Gesture, is_holding: Bool) -> Text {
  match gesture {
    :glance => "{name} glances at you."
    :popcorn => "{name} reaches for the popcorn."
    :lean => "{name} leans your way."
    :rest => "{name} puts a hand on the armrest."
    :linger if is_holding => "{name} squeezes your hand."
    :linger => "{name}'s hand stays where it is."
    :offer => "{name}'s hand turns over, palm up."
    :sit_back => "{name} sits back."
  }
}

// How they took your gesture.
pub fn outcome(seen: Sight, move: Move) -> Text {
  name = seen.name
  is_holding = seen.is_holding_hands()
  is_in_kind = seen.now.their_gesture == some(move.gesture)
  began_holding = seen.now.presence == :hand_in_hand
  match move.reaction {
    :excused if began_holding and is_in_kind =>
      "{together(move.gesture, true)} You share the moment."
    :excused if began_holding => "{name} holds on, and you share the moment."
    :excused if is_in_kind => "{together(move.gesture, is_holding)} It could just be the film."
    :excused => "{name} puts it down to the film."
    :noticed if is_in_kind => "{together(move.gesture, is_holding)} {name} goes very still."
    :noticed => "{name} has noticed, and goes very still."
    :returned if is_in_kind => "{together(move.gesture, is_holding)} {name} smiles."
    :returned => "{name} smiles, and {in_return(move.gesture, is_holding)}."
    :took_hand => "Your fingers close together. Neither of you looks down."
    :drew_away => "{name} draws away."
    :let_go => "You sit back, and {name} turns to the film."
    :relieved => "You keep to your own side. {name} breathes out."
  }
}

table together(gesture: Gesture, is_holding: Bool) -> Str {
  :glance  | _     => "Your eyes meet."
  :popcorn | _     => "Your fingers brush."
  :lean    | _     => "Your shoulders almost touch."
  _        | true  => "You both hold tighter."
  _        | false => "Two hands, one armrest."
}

table in_return(gesture: Gesture, is_holding: Bool) -> Str {
  :glance  | _     => "looks right back"
  :popcorn | _     => "reaches in beside you"
  :lean    | _     => "leans in too"
  _        | true  => "squeezes back"
  _        | false => "your hands are an inch apart"
}
