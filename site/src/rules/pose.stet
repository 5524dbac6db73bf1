// How one person is sitting. Each keeps to their own half, so the gap between the two is the sum of
// their distances from the middle of the armrest.
import ./gestures { Gesture }

pub table Posture | distance: Int {
  away            | 5
  upright         | 2
  leaning         | 0
}

// An `open` hand lies palm up at the middle of the armrest.
pub table Hand | distance: Int {
  lap          | 3
  popcorn      | 2
  armrest      | 1
  open         | 0
}

// The claims about the gap go by these distances, so they have to agree with their names.
claim Posture.away.distance > Posture.upright.distance > Posture.leaning.distance
claim Hand.lap.distance > Hand.popcorn.distance > Hand.armrest.distance > Hand.open.distance

pub data Pose { posture: Posture = :upright, hand: Hand = :lap, is_looking: Bool = false }

pub const at_rest = Pose {}
pub const withdrawn = Pose { posture: :away }

pub fn Pose.distance(self) -> Int { @posture.distance + @hand.distance }

pub fn Pose.is_on_armrest(self) -> Bool { @hand is :armrest | :open }

// It takes two open hands, so neither person can bring this about alone.
pub fn are_holding_hands(one: Pose, other: Pose) -> Bool {
  one.hand == :open and other.hand == :open
}

// Whether the gesture makes sense from here, beside someone in the other pose.
pub fn Pose.allows(self, gesture: Gesture, other: Pose) -> Bool {
  match gesture {
    :glance | :lean | :sit_back => true
    :popcorn => not are_holding_hands(self, other)
    :rest => not @is_on_armrest()
    :linger => @is_on_armrest()
    :offer => @hand != :open and (@hand == :armrest or other.hand == :open)
  }
}

// Whether someone who sits like this can be seen to have made the gesture.
pub spec fn Pose.shows(self, gesture: Gesture) -> Bool {
  match gesture {
    :glance => @is_looking
    :popcorn => @hand == :popcorn
    :lean => @posture == :leaning
    :rest | :linger => @hand is :armrest | :open
    :offer => @hand == :open
    :sit_back => @posture == :upright and @hand == :lap and not @is_looking
  }
}

pub fn Pose.after(self, gesture: Gesture) -> Pose {
  claim result.shows(gesture)

  match gesture {
    :glance => Pose { ..self, is_looking: true }
    :popcorn => Pose { ..self, hand: :popcorn }
    :lean => Pose { ..self, posture: :leaning }
    :rest | :linger => if @is_on_armrest() { self } else { Pose { ..self, hand: :armrest } }
    :offer => Pose { ..self, hand: :open }
    :sit_back => at_rest
  }
}

// What's left of a pose when the shot changes. Shy people drift back unless they keep at it, though
// hands that are held stay held.
pub fn Pose.carried_over(self, kept_at_it: Bool, is_holding: Bool) -> Pose {
  hand: Hand = if is_holding {
    :open
  } else if kept_at_it and @is_on_armrest() {
    :armrest
  } else {
    :lap
  }

  Pose { posture: if kept_at_it { @posture } else { :upright }, hand }
}

expect at_rest.after(:rest).after(:lean).carried_over(true, false)
  == Pose { posture: :leaning, hand: :armrest }

expect at_rest.after(:rest).after(:lean).carried_over(false, false) == at_rest
expect at_rest.after(:popcorn).after(:glance).carried_over(true, false) == at_rest
