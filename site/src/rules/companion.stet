// Who is in the next seat. All of it is settled before the film begins.
import random { Rng }
import ./film { pick }
import ./gestures { Gesture, Scene, says }
import ./mind { Feeling, Manner, Mind, Signal }

// Everyone has one gesture that they make for reasons of their own.
pub table Habit | gesture: Gesture | label: Str             | tip: Str {
  hungry        | :popcorn         | "reaching for popcorn" | "skipped dinner, and will go for the popcorn whatever is on"
  lopsided      | :lean            | "leaning"              | "is behind a very tall man, and has to lean to see"
  sprawling     | :rest            | "taking the armrest"   | "grew up with four brothers, and claims armrests by reflex"
  anxious_host  | :glance          | "glancing"             | "chose this film, and will keep checking that you don't hate it"
}

// Whether the scene can make someone do this without meaning to.
pub table is_reflex(gesture: Gesture, scene: Scene) -> Bool {
  :lean or :rest | :fright => true
  :glance        | :joke   => true
  :popcorn       | :dull   => true
  :rest          | :chase  => true
  _              | _       => false
}

// A reflex always has a perfect excuse, so it's never mistaken for a risk.
claim every gesture: Gesture {
  every scene: Scene {
    if is_reflex(gesture, scene) { says(gesture, scene) == :little }
  }
}

pub type Whim = Int where 0 <= it < 100

// `whims` are dice that were rolled in advance, one for each shot, so nothing is left to chance
// once the film has begun.
pub data Companion {
  name: Text,
  arrived: Feeling,
  habit: Habit,
  whims: List<Whim>,
  manner: Manner = :straightforward,
} where whims.size >= 1

const names: List<Text> = [
  "Robin", "Noor", "Kit", "Jules", "Wren", "Remy", "Ari", "Sasha", "Jun", "Marlo", "Tam", "Indy",
]

pub fn generate(shot_count: Int, edit rng: Rng) -> Companion {
  var whims = List<Whim>()
  for _ in 0..shot_count { whims.push(rng.below(100)) }
  Companion {
    name: pick(names, edit rng),
    arrived: pick([Feeling.friendly, :curious, :curious, :smitten, :smitten], edit rng),
    habit: pick(Habit.all, edit rng),
    whims,
  }
}

// What they do as a shot begins, out of the gestures that are open to them.
pub fn Companion.signal(self, mind: Mind, shot: Size, scene: Scene, choices: [Gesture]) -> Signal? {
  // They can be read: a gesture that neither the film nor their habit explains is always meant.
  claim if result is some(signal) {
    signal.is_meant or signal.gesture == @habit.gesture or is_reflex(signal.gesture, scene)
  }

  // Someone curious sends signals too. If there's anything that they dare, they mean it on 45 of
  // the hundred whims, and an admirer does on 60.
  spec roll = @whims[shot % @whims.size]
  claim (result?.is_meant == some(true))
    == (mind.boldest(choices, scene) is not none
      and (if mind.feeling == :smitten {
        roll < 60
      } else {
        mind.feeling == :curious and roll < 45
      }))

  claim if result is some(signal) and signal.is_meant { mind.feeling != :friendly }
  claim if result?.gesture == some(:offer) { mind.feeling == :smitten }
  claim if result is some(signal) { signal.gesture != :sit_back and choices.has(signal.gesture) }

  whim = @whims[shot % @whims.size]
  if whim < mind.feeling.eagerness and mind.boldest(choices, scene) is some(gesture) {
    return Signal { gesture, is_meant: true }
  }

  gesture = try @innocent_gesture(whim, scene)
  if choices.has(gesture) { Signal { gesture, is_meant: false } } else { none }
}

fn Companion.innocent_gesture(self, whim: Whim, scene: Scene) -> Gesture? {
  if whim % 5 == 0 { return @habit.gesture }
  match scene {
    :fright => if whim % 2 == 0 { :lean } else { :rest }
    :joke if whim % 2 == 0 => :glance
    :dull if whim % 3 != 0 => :popcorn
    :chase if whim % 2 == 0 => :rest
    else => none
  }
}
