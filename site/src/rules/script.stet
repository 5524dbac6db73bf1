// The stock that films are cut from: their settings, their pictures and their lines.
import ./gestures { Scene }

pub table Genre | monster: Str | place: Str       | paperwork: Str {
  manor         | "ghost"      | "the east wing"  | "the terms of the will"
  space         | "alien"      | "the cargo bay"  | "the airlock regulations"
  sea           | "kraken"     | "the boathouse"  | "the tide tables"
  mountain      | "yeti"       | "the supply hut" | "the climbing permits"
}

// What the camera is pointed at.
pub table Staging | scene: Scene {
  pounce          | :fright
  loom            | :fright
  creep           | :suspense
  run             | :chase
  pratfall        | :joke
  party           | :joke
  lecture         | :dull
  trek            | :dull
  moonlight       | :romance
  stillness       | :silence
}

pub const title_openings: List<Text> = [
  "Night of", "Return of", "Last Waltz of", "A Summer with", "Don't Wake", "Postcards from",
  "I Married", "The Long Shadow of",
]

pub const title_adjectives: List<Text> = [
  "Midnight", "Crimson", "Patient", "Forgotten", "Whispering", "Second", "Uninvited", "Lonesome",
]

pub const heroes: List<Text> = ["Vera", "Ingrid", "Marlowe", "Odette", "Constance", "Juno"]
pub const sidekicks: List<Text> = ["Dobbs", "Pemberton", "Otto", "Higgins", "Lazlo", "Finch"]

// A word that starts with $ is filled in for each film. A film may use one staging four times, so
// each has at least four lines.
pub fn lines_for(staging: Staging) -> List<Text> {
  match staging {
    :pounce => [
      "The $monster bursts out of $place!",
      "$hero opens the cupboard. It is all $monster.",
      "The torch flickers back on. TEETH.",
      "“There, you see? Nothing to be afr—”",
      "That was not a coat stand.",
    ]
    :loom => [
      "“$sidekick, is that your hand?” It is not.",
      "Lightning! The $monster is right behind them!",
      "“At least it can't get any bigger.” It stands up.",
      "The hill they are resting on opens its eyes.",
    ]
    :creep => [
      "Something is breathing in $place…",
      "“Hello? $sidekick? This isn't funny…”",
      "The violins begin, very high and very thin…",
      "$hero follows the wet footprints, alone…",
      "“Stay here. I'll be right back…”",
    ]
    :run => [
      "“RUN, $sidekick! No, the OTHER way!”",
      "Drums! Brass! The $monster is gaining!",
      "“Can it climb?” “It can climb!”",
      "Behind them, for no clear reason, $place explodes.",
    ]
    :pratfall => [
      "“I have the reflexes of a cat,” says $sidekick.",
      "“Follow me. I know this ground like my own—”",
      "$sidekick finds the only banana skin for 900 miles.",
      "“Not a sound,” whispers $sidekick, who is holding cymbals.",
    ]
    :party => [
      "It turns out to be the $monster's birthday.",
      "The $monster only wanted its ladle back.",
      "“It's trying to communicate!” It is doing the cha-cha.",
      "The $monster has been practicing its roar, and gets hiccups.",
    ]
    :lecture => [
      "$sidekick explains $paperwork.",
      "“As you know, $hero, it all began with a zoning dispute.”",
      "“Which brings me to the second of my eleven charts.”",
      "There is a meeting about whether to have a meeting.",
    ]
    :trek => [
      "They walk to $place. We see all of it.",
      "The director is very proud of this landscape.",
      "$sidekick has left a glove behind. They go back for it.",
      "Day nine. Much like day eight.",
    ]
    :moonlight => [
      "“If we don't make it, $hero, there's something I should say.”",
      "“You came back for me.” “I was passing.”",
      "“You're cold, $sidekick.” “Not on this side.”",
      "“I never minded the $monster. It kept you near.”",
    ]
    :stillness => [
      "The music stops. Nobody on the screen says a word.",
      "A long, still shot. You can hear the projector.",
      "Nothing moves. The whole cinema holds its breath.",
      "It is so quiet that you can hear a sleeve move.",
      "No music, no monster. Only the dark, and the two of you.",
    ]
  }
}
