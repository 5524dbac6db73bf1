// Words by which the tests tell what a thought is about.
import ../rules/gestures { Scene }
import ../rules/mind { Feeling }

pub fn has_any(line: Str, words: [Text]) -> Bool {
  words.any(word => line.lower_ascii().contains(word))
}

// Each of these looks back on a hope.
pub const words_of_cooling: List<Text> = [
  "hoped", "hoping", "cooled", "spark", "anymore", "earlier", "an hour ago", "when we sat down",
]

// Each of these takes sitting back for a message, whether a hurtful or a welcome one.
pub const words_of_refusal: List<Text> = [
  "answer", "a no", "that's that", "you've gone", "didn't say", "get that wrong", "didn't mind",
  "you minded", "than i wanted", "how that looks", "where we started", "crowded you", "suits me",
  "back to normal", "stung", "want you closer",
]

// Each of these pleads the film, or doubts that a gesture was meant.
pub const words_of_doubt: List<Text> = [
  "film", "could just", "excuse", "vouch", "story", "blam", "deni", "harm", "suspect", "wish",
  "reason", "anyone", "nobody", "probably", "free", "got away",
]

// Each of these says that it's only friendship.
pub const words_of_friendship: List<Text> = ["friend", "pal", "buddy", "chum", "sister"]

// Words that tell how someone felt on arriving, and who may think them.
pub const words_of_arrival: List<(Text, List<Feeling>)> = [
  ("what i came for", [:friendly]),
  ("date date", [:friendly]),
  ("the wrong idea", [:friendly]),
  ("the right friend", [:friendly]),
  ("i ironed", [:curious]),
  ("hadn't decided", [:friendly, :curious]),
  ("still reading the menu", [:friendly, :curious]),
  ("trying the idea on", [:friendly, :curious]),
  ("since the trailers", [:smitten]),
  ("i've rehearsed", [:smitten]),
  ("changed my sweater", [:smitten]),
]

pub const words_of_a_squeeze: List<Text> = ["squeez"]

// Each of these tells of a hand that nobody is holding.
pub const words_of_a_lone_hand: List<Text> = [
  "waiting", "lying", "alone", "left it", "leave my hand", "my hand here", "not moving",
  "haven't moved", "staying", "stay, hand", "move my hand", "move it", "hand hasn't",
]

// Words that describe what's on the screen, and the scenes that they're true of.
pub const words_of_scene: List<(List<Text>, List<Scene>)> = [
  (
    ["quiet", "silen", "deafening", "loudest", "hear it turn", "no cover", "no monster"],
    [:silence],
  ),
  (["scream", "scared", "frighten", "terrif", "eek,", "flinch", "jump", "with fear"], [:fright]),
  (["noise", "panic", "white knuckles"], [:fright, :chase]),
  (["the joke", "you laugh", "my laugh", "i laughed", "snort", "funny"], [:joke]),
  (["that running", "faster"], [:chase]),
  (["the door.", "that door", "about to happen"], [:suspense]),
  (["bored. popcorn", "until something happens"], [:dull]),
  (["that speech", "be us", "those two"], [:romance]),
]
