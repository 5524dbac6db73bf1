// How your companion reads your gestures, and chooses their own.
import json { Json }
import ./gestures { Gesture, Scene, meaning, says }

// `eagerness` is the percentage of shots in which they try to tell you something.
pub table Feeling | starting_warmth: Int | eagerness: Int {
  friendly        | 1                    | 0
  curious         | 6                    | 45
  smitten         | 10                   | 60
}

pub Feeling is Json

pub const curious_from = 4
pub const smitten_from = 9

pub fn feeling_at(warmth: Int) -> Feeling {
  if warmth >= smitten_from {
    :smitten
  } else if warmth >= curious_from {
    :curious
  } else {
    :friendly
  }
}

claim every feeling: Feeling { feeling_at(feeling.starting_warmth) == feeling }

// How sure they are that you like them, which is a different thing from how they feel about you.
pub type Sureness = Int where 0 <= it <= 100

pub const wondering = 15
pub const sure = 60

// Wondering is less than halfway to being sure.
claim 0 < 2 * wondering < sure

// How readily they show what they feel. On an ordinary date, everyone is straightforward.
pub type Manner = straightforward | affectionate | guarded

// `upsets` counts the times that they've had to draw away.
pub data Mind {
  feeling: Feeling,
  sureness: Sureness,
  upsets: Size = 0,
  manner: Manner = :straightforward,
}

pub data Signal { gesture: Gesture, is_meant: Bool }

pub type Reaction = excused | noticed | returned | took_hand | drew_away | let_go | relieved

// How sure they are after a gesture of yours.
pub fn weigh(sureness: Sureness, gesture: Gesture, scene: Scene) -> Sureness {
  // However many excused gestures you make, they never do more than wonder.
  claim if says(gesture, scene) == :little { result <= max(sureness, wondering) }
  claim if scene == :fright { (result - sureness).abs() <= 5 }
  claim if scene == :silence and gesture != :sit_back { result >= min(sureness + 10, 100) }

  // One move that says a great deal tells them at least as much as any number of excused ones.
  claim if says(gesture, scene) == :great_deal and gesture != :sit_back { result >= wondering }

  // A move toward them is never read as a no, nor sitting back as a yes.
  claim if gesture == :sit_back { result <= sureness } else { result >= sureness }

  weight = meaning(gesture, scene)
  if gesture == :sit_back { return max(sureness - weight, 0) }
  match says(gesture, scene) {
    :little => min(sureness + weight, max(sureness, wondering))
    :hint => min(sureness + weight, 100)
    :great_deal => (sureness + weight).clamp(wondering, 100)
  }
}

// Barging in makes your feelings plain, but it doesn't put them at ease.
const ease_lost_per_upset = 30

fn Mind.ease(self) -> Int { max(@sureness - ease_lost_per_upset * @upsets, 0) }

// Someone guarded has to be this much at ease to let their guard down.
const unguarded_from = 30

pub fn Mind.is_guard_up(self) -> Bool {
  // The figures are written out, so that a slip in either constant breaks the proof.
  claim result == (@manner == :guarded and @sureness < 30 + 30 * @upsets)

  @manner == :guarded and @ease() < unguarded_from
}

// A friend who is this sure sees what you mean, and starts to mind hints.
const friend_catches_on_from = 30

// The most meaning that they can take without drawing away. Being surer of you steadies someone who
// likes you, but a friend only gets uneasy.
fn Mind.comfort(self) -> Int {
  match @feeling {
    :friendly => if @sureness < friend_catches_on_from { 9 } else { 5 }
    :curious => 9 + @ease() / 9
    :smitten => 9 + @ease() / 6
  }
}

// How much they can take goes by their feeling. Anyone takes a hint at first, and nothing more.
// After that a friend takes no more than someone curious, and an admirer pulls ahead of both.
pub proof fn fonder_takes_more(sureness: Sureness, upsets: Size) {
  friend = Mind { feeling: :friendly, sureness, upsets }
  curious = Mind { feeling: :curious, sureness, upsets }
  admirer = Mind { feeling: :smitten, sureness, upsets }
  claim if sureness == 0 { friend.comfort() == 9 and admirer.comfort() == 9 }
  claim friend.comfort() <= curious.comfort() <= admirer.comfort()
  claim if admirer.ease() >= 18 { friend.comfort() < curious.comfort() < admirer.comfort() }
}

// The most meaning that they'll risk in a gesture of their own.
fn Mind.daring(self) -> Int {
  match @feeling {
    :friendly => 0
    :curious => 5 + @ease() / 10
    :smitten => 6 + @ease() / 6
  }
}

fn Mind.would_hold_hands(self) -> Bool { @feeling == :smitten and @ease() >= sure }

// Going second is this much easier than going first.
const safety_in_numbers = 2

// `theirs` is the gesture that they made themselves in this shot, if any.
pub fn Mind.react(self, gesture: Gesture, scene: Scene, theirs: Gesture?) -> Reaction {
  claim if scene == :fright or theirs == some(gesture) { result != :drew_away }
  claim if result == :took_hand {
    gesture == :offer and (theirs == some(:offer) or (@feeling == :smitten and @sureness >= sure))
  }

  // A friend returns nothing, unless it's a hint and they're affectionate. Anyone affectionate
  // returns every hint that they can take, and nobody returns anything with their guard up.
  spec is_affection = @manner == :affectionate and says(gesture, scene) == :hint
  claim if @feeling == :friendly and not is_affection { result != :returned }
  claim if is_affection and gesture != :sit_back { result is :returned | :drew_away }
  claim if @is_guard_up() {
    result != :returned and (result != :took_hand or theirs == some(:offer))
  }

  // They draw away from just what's more than they can take, unless they did the same themselves.
  claim if result is not :let_go | :took_hand {
    (result == :drew_away) == (meaning(gesture, scene) > @comfort() and theirs != some(gesture))
  }

  // They put a move toward them down to the film exactly when its excuse is perfect.
  claim (result == :let_go) == (gesture == :sit_back) and result != :relieved
  claim if result is not :let_go | :took_hand {
    (result == :excused) == (gestures.excuse(gesture, scene) == :perfect)
  }

  if gesture == :sit_back { return :let_go }
  is_in_kind = theirs == some(gesture)
  if gesture == :offer and is_in_kind { return :took_hand }
  if says(gesture, scene) == :little { return :excused }
  weight = meaning(gesture, scene)
  if gesture == :offer and @would_hold_hands() { return :took_hand }
  if weight > @comfort() and not is_in_kind { return :drew_away }
  if @would_return(gesture, scene) { :returned } else { :noticed }
}

fn Mind.would_return(self, gesture: Gesture, scene: Scene) -> Bool {
  if @is_guard_up() { return false }
  if @manner == :affectionate and says(gesture, scene) == :hint { return true }
  gesture != :offer and meaning(gesture, scene) <= @daring() + safety_in_numbers
}

// Manner never changes how much they can take. Apart from a hint to someone affectionate, and a
// guard that's up, it changes nothing.
pub proof fn manner_only_changes_what_they_show(
  mind: Mind,
  gesture: Gesture,
  scene: Scene,
  theirs: Gesture?,
) {
  plain = Mind { ..mind, manner: :straightforward }
  (reaction, usual) = (mind.react(gesture, scene, theirs), plain.react(gesture, scene, theirs))
  claim reaction == usual or (reaction is :noticed | :returned and usual is :noticed | :returned)
  claim if not mind.is_guard_up() {
    mind.dares(gesture, scene) == plain.dares(gesture, scene)
      and (reaction == usual or (mind.manner == :affectionate and says(gesture, scene) == :hint))
  }
}

// A better excuse never makes a gesture riskier, or more telling.
pub proof fn excuses_only_ever_cover(
  mind: Mind,
  gesture: Gesture,
  covered: Scene,
  bare: Scene,
  theirs: Gesture?,
) {
  require gestures.excuse(gesture, covered).exposure <= gestures.excuse(gesture, bare).exposure
  claim if mind.react(gesture, covered, theirs) == :drew_away {
    mind.react(gesture, bare, theirs) == :drew_away
  }

  claim (weigh(mind.sureness, gesture, covered) - mind.sureness).abs()
    <= (weigh(mind.sureness, gesture, bare) - mind.sureness).abs()
}

// The most telling of these gestures that they dare to make, if there is one.
pub fn Mind.boldest(self, choices: [Gesture], scene: Scene) -> Gesture? {
  claim if @feeling == :friendly { result is none }
  claim if result is some(gesture) { gesture != :sit_back and choices.has(gesture) }
  claim if result == some(:offer) { @feeling == :smitten }
  claim if @is_guard_up() and result is some(gesture) {
    gestures.excuse(gesture, scene) == :perfect and gesture != :offer
  }

  // However unsure they are, anyone who's more than a friend dares to lean in a fright.
  claim if @feeling != :friendly and scene == :fright and choices.has(:lean) { result is not none }

  choices.filter(gesture => @dares(gesture, scene)).max_by(gesture => meaning(gesture, scene))
}

fn Mind.dares(self, gesture: Gesture, scene: Scene) -> Bool {
  if @is_guard_up() and says(gesture, scene) != :little { return false }
  match gesture {
    :sit_back => false
    // Someone who opens their hand wants it to be noticed, so they don't hide that in a fright.
    :offer => @would_hold_hands() and scene != :fright and meaning(gesture, scene) <= @daring()
    else => meaning(gesture, scene) <= @daring()
  }
}
