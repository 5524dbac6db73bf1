// Words by which the tests tell what a thought is about.

pub fn has_any(line: Str, words: [Text]) -> Bool {
  words.any(word => line.lower_ascii().contains(word))
}

// Each of these looks back on a hope.
pub const cooled_words: List<Text> = [
  "hoped", "hoping", "cooled", "spark", "anymore", "earlier", "an hour ago", "when we sat down",
]
