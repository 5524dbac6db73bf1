// What a gesture says. That depends on how bold it is, and on the excuse that the film gives it.
import json { Json }

// The kinds of thing that can be on the screen.
pub table Scene | label: Str {
  fright        | "A fright"
  suspense      | "Suspense"
  chase         | "A chase"
  joke          | "A joke"
  dull          | "A dull stretch"
  romance       | "A love scene"
  silence       | "Silence"
}

// Both people have the same gestures. `rest` puts a hand on the armrest, `linger` leaves it there,
// and `offer` turns it palm up. `sit_back` is the only one that moves away.
pub table Gesture | boldness: Int {
  glance          | 2
  popcorn         | 2
  lean            | 3
  rest            | 3
  linger          | 4
  offer           | 5
  sit_back        | 2
}

pub Gesture is Json

// The weaker the excuse, the more of a gesture it leaves exposed.
pub table Excuse | exposure: Int | label: Str {
  perfect        | 1             | "a perfect excuse"
  fair           | 2             | "a fair excuse"
  thin           | 3             | "a thin excuse"
  absent         | 5             | "no excuse"
}

// The claims that compare excuses go by their exposure, so that has to agree with their names.
claim Excuse.perfect.exposure < Excuse.fair.exposure < Excuse.thin.exposure < Excuse.absent.exposure

pub table excuse(gesture: Gesture, scene: Scene) -> Excuse {
  _                         | :fright   => :perfect
  _                         | :silence  => :absent
  :glance or :popcorn       | :joke     => :perfect
  :popcorn or :sit_back     | :dull     => :perfect
  :popcorn or :rest         | :chase    => :perfect
  :lean                     | :joke     => :fair
  :rest                     | :dull     => :fair
  :lean or :linger          | :chase    => :fair
  :lean or :rest or :linger | :suspense => :fair
  _                         | _         => :thin
}

// How much a gesture gives away, from 2 to 25.
pub fn meaning(gesture: Gesture, scene: Scene) -> Int {
  gesture.boldness * excuse(gesture, scene).exposure
}

pub table Says | nerve: Int {
  little       | 0
  hint         | 1
  great_deal   | 2
}

pub fn says(gesture: Gesture, scene: Scene) -> Says {
  match meaning(gesture, scene) {
    0..=5 => :little
    6..=9 => :hint
    else => :great_deal
  }
}

// Moving away never takes nerve, so nobody is ever stuck being close.
pub fn nerve_needed(gesture: Gesture, scene: Scene) -> Int {
  if gesture == :sit_back { 0 } else { says(gesture, scene).nerve }
}

// In a fright every gesture is free and proves little, and in silence it says a great deal.
claim every gesture: Gesture {
  says(gesture, :fright) == :little and nerve_needed(gesture, :fright) == 0
}

claim every gesture: Gesture { says(gesture, :silence) == :great_deal }

// Nothing covers a gesture better than a fright, and every scene covers it better than silence.
claim every gesture: Gesture {
  every scene: Scene {
    meaning(gesture, :fright) <= meaning(gesture, scene)
      and (scene == :silence or meaning(gesture, scene) < meaning(gesture, :silence))
  }
}

// The page calls an excuse perfect exactly when the gesture proves little.
claim every gesture: Gesture {
  every scene: Scene {
    (excuse(gesture, scene) == :perfect) == (says(gesture, scene) == :little)
  }
}
