fn film_for(seed: Int) -> Film {
  var rng = random.new(seed)
  generate(edit rng)
}

test "every film has its scares, jokes, dull stretches and silences" (seed: Int) {
  scenes = film_for(seed).shots.map(shot => shot.scene())
  expect scenes.size == 20
  for wanted in [Scene.fright, Scene.joke, Scene.dull, Scene.silence] {
    expect scenes.count(scene => scene == wanted) >= 3
  }

  expect scenes.first() == some(:dull) and scenes.last() == some(:silence)
}

test "no line is used twice, or left with a blank in it" (seed: Int) {
  subtitles = film_for(seed).shots.map(shot => shot.subtitle)
  expect Set.of(subtitles).size == subtitles.size
  expect not subtitles.any(subtitle => subtitle.contains("$"))
}

test "a seed always gives the same film, and other seeds give others" {
  expect film_for(7) == film_for(7)
  plots = List.filled_by(20, seed => film_for(seed).shots.map(shot => shot.scene()))
  expect Set.of(plots).size >= 15
}
