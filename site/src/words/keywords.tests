// Words by which the tests tell what a thought is about.

pub fn has_any(line: Str, words: [Text]) -> Bool {
  words.any(word => line.lower_ascii().contains(word))
}

// Each of these looks back on a hope.
pub const cooled_words: List<Text> = [
  "hoped", "hoping", "cooled", "spark", "anymore", "earlier", "an hour ago", "when we sat down",
]

// Each of these takes sitting back for a message, whether a hurtful or a welcome one.
pub const words_of_refusal: List<Text> = [
  "answer", "a no", "that's that", "you've gone", "didn't say", "get that wrong", "didn't mind",
  "you minded", "than i wanted", "how that looks", "where we started", "crowded you", "suits me",
  "back to normal", "stung", "want you closer",
]
