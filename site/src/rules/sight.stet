// An evening as it looks from your seat. It's all that the page is given until the walk home, so it
// has nothing of what they feel, how sure they are, what they meant or when they'll come back.
import ./beat { Beat, Move, Presence }
import ./companion { Habit }
import ./evening { Evening, Nerve, Obstacle }
import ./film { Film, Shot }
import ./gestures { Gesture, Scene }
import ./pose { Pose, are_holding_hands }

// The part of a beat that you could see.
pub data Glimpse { scene: Scene, presence: Presence, their_gesture: Gesture?, move: Move? }

pub fn Glimpse.your_gesture(self) -> Gesture? { @move?.gesture }

// On a blind date there's no `habit`. `obstacles` and `costs` have an entry for each gesture.
pub type Sight {
  pub readonly film: Film,
  pub readonly name: Text,
  pub readonly habit: Habit?,
  pub readonly past: List<Glimpse>,
  pub readonly now: Glimpse,
  pub readonly yours: Pose,
  pub readonly theirs: Pose,
  pub readonly nerve: Nerve,
  obstacles: List<Obstacle?>,
  costs: List<Int>,
}
  claim @past.size < @film.shots.size and @now.scene == @film.shots[@past.size].scene()
  claim if @theirs.posture == :away { @theirs == pose.withdrawn }
  claim @obstacles.size == Gesture.all.size and @costs.size == Gesture.all.size

pub fn of(date: Evening) -> Sight {
  // What you see is so.
  claim result.film == date.film and result.shot() == date.shot()
  claim result.name == date.companion.name and result.is_blind() == date.is_blind
  claim date.is_blind or result.habit == some(date.companion.habit)
  claim result.yours == date.yours and result.theirs == date.theirs and result.nerve == date.nerve
  claim result.is_away() == date.is_away() and result.is_holding_hands() == date.is_holding_hands()
  claim is_true_to(result.now, date.now) and result.past.size == date.past.size
  claim every at, beat in date.past { is_true_to(result.past[at], beat) }
  claim every gesture: Gesture {
    result.obstacle(gesture) == date.obstacle(gesture)
      and result.nerve_for(gesture) == date.nerve_for(gesture)
  }

  Sight {
    film: date.film,
    name: date.companion.name,
    habit: if date.is_blind { none } else { date.companion.habit },
    past: date.past.map(glimpse),
    now: glimpse(date.now),
    yours: date.yours,
    theirs: date.theirs,
    nerve: date.nerve,
    obstacles: Gesture.all.map(gesture => date.obstacle(gesture)),
    costs: Gesture.all.map(gesture => date.nerve_for(gesture)),
  }
}

fn glimpse(beat: Beat) -> Glimpse {
  Glimpse {
    scene: beat.scene,
    presence: beat.presence,
    their_gesture: beat.their_gesture(),
    move: beat.move,
  }
}

spec fn is_true_to(seen: Glimpse, beat: Beat) -> Bool {
  seen.scene == beat.scene
    and seen.presence == beat.presence
    and seen.their_gesture == beat.signal?.gesture
    and seen.move == beat.move
}

pub fn Sight.is_blind(self) -> Bool { @habit is none }

pub fn Sight.shot(self) -> Shot { @film.shots[@past.size] }

pub fn Sight.glimpses(self) -> List<Glimpse> { @past + [@now] }

pub fn Sight.is_away(self) -> Bool { @theirs.posture == :away }

pub fn Sight.is_holding_hands(self) -> Bool { are_holding_hands(@yours, @theirs) }

pub fn Sight.obstacle(self, gesture: Gesture) -> Obstacle? { @obstacles[Int(gesture)] }

pub fn Sight.nerve_for(self, gesture: Gesture) -> Int { @costs[Int(gesture)] }

// The gestures of the six buttons and their keys, in order. One of them puts your hand on the
// armrest, and then keeps it there.
pub fn Sight.offered(self) -> List<Gesture> {
  armrest: Gesture = if @yours.is_on_armrest() { :linger } else { :rest }
  [:glance, :popcorn, :lean, armrest, :offer, :sit_back]
}

// Two companions who have acted alike look just the same, whatever each of them feels. On a blind
// date, that's whatever their habit and manner are, too.
pub proof fn keeps_their_secret(one: Evening, other: Evening) {
  require one.film == other.film and one.is_over == other.is_over and one.nerve == other.nerve
  require one.companion.name == other.companion.name and one.is_blind == other.is_blind
  require one.is_blind or one.companion.habit == other.companion.habit
  require one.yours == other.yours and one.theirs == other.theirs
  require one.past.size == other.past.size and went_alike(one.now, other.now)
  require every at, beat in one.past { went_alike(beat, other.past[at]) }
  claim of(one) == of(other)
}

spec fn went_alike(one: Beat, other: Beat) -> Bool {
  one.presence == other.presence
    and one.scene == other.scene
    and one.signal?.gesture == other.signal?.gesture
    and one.move == other.move
}
