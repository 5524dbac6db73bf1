fn signal_from(feeling: Feeling, whim: Whim, scene: Scene) -> Signal? {
  companion = Companion { name: "Kit", arrived: feeling, habit: :hungry, whims: [whim] }
  companion.signal(Mind { feeling, sureness: 0 }, 0, scene, [:glance, :popcorn, :lean])
}

test "in a fright, a friend and an admirer look just the same" {
  expect signal_from(:friendly, 2, :fright) == Signal { gesture: :lean, is_meant: false }
  expect signal_from(:smitten, 2, :fright) == Signal { gesture: :lean, is_meant: true }
}

test "in silence, only a habit moves someone who means nothing" {
  expect signal_from(:friendly, 2, :silence) is none
  expect signal_from(:friendly, 5, :silence) == Signal { gesture: :popcorn, is_meant: false }
}

test "all three feelings turn up" {
  var rng = random.new(1)
  arrivals = List.filled_by(50, _ => generate(20, edit rng).arrived)
  expect Feeling.all.all(feeling => arrivals.count(arrived => arrived == feeling) >= 5)
}
