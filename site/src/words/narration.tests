import ../rules/companion { Whim }
import ../rules/helpers { eager, play, shy, staged }
import ../rules/mind { Feeling }

// The caption of the last scene, once these moves have been played in the ones before it.
fn caption(
  arrived: Feeling,
  scenes: List<Scene>,
  earlier: List<Gesture?>,
  gesture: Gesture? = none,
  whims: List<Whim> = [shy],
) -> Text {
  var date = staged(arrived, scenes, whims: whims)
  play(edit date, earlier)
  if gesture is some(made) { date.act(made) }
  seen = sight.of(date)
  if seen.now.move is some(move) { "{opening(seen)} {outcome(seen, move)}" } else { opening(seen) }
}

test "a caption is the same whatever they feel, so long as they do the same" {
  arrived = each(Feeling.friendly, :curious, :smitten)
  expect caption(arrived, [:dull, :silence], [none]) == "Kit is watching the film."
  expect caption(arrived, [:dull, :dull], [none]) == "Kit reaches for the popcorn."
  expect caption(arrived, [:dull, :fright], [none], gesture: :glance)
    == "Kit puts a hand on the armrest. Kit puts it down to the film."
  expect caption(arrived, [:dull, :fright], [none], gesture: :rest)
    == "Kit puts a hand on the armrest. Two hands, one armrest. It could just be the film."
  expect caption(arrived, [:romance], [], gesture: :lean)
    == "Kit is watching the film. Kit has noticed, and goes very still."
  expect caption(arrived, [:fright, :romance], [:lean], gesture: :sit_back)
    == "Kit is watching the film. You sit back, and Kit turns to the film."
}

test "the captions never bring back someone who has drawn away" {
  arrived = each(Feeling.friendly, :curious, :smitten)
  expect caption(arrived, [:silence], [], gesture: :lean)
    == "Kit is watching the film. Kit draws away."
  expect caption(arrived, [:silence, :fright], [:lean], gesture: :sit_back)
    == "Kit is keeping to the far side of the seat. You keep to your own side. Kit breathes out."
}

test "a gesture that's returned is told as what it was" {
  expect caption(:smitten, [:romance], [], gesture: :glance)
    == "Kit is watching the film. Kit smiles, and looks right back."
  expect caption(:smitten, [:joke], [], gesture: :lean)
    == "Kit is watching the film. Kit smiles, and leans in too."
  expect caption(:smitten, [:dull, :suspense], [none], gesture: :rest, whims: [eager])
    == "Kit glances at you. Kit smiles, and your hands are an inch apart."
  expect caption(:smitten, [:dull, :suspense], [none], gesture: :glance, whims: [eager])
    == "Kit glances at you. Your eyes meet. Kit smiles."
}

test "a hand that's held is told of until it's let go" {
  scenes = List.filled(10, Scene.romance)
  warming_up = List.filled(6, some(Gesture.lean)) + [none, :rest]
  expect caption(:smitten, scenes, warming_up, gesture: :offer)
    == "Kit is watching the film. Your fingers close together. Neither of you looks down."
  expect caption(:smitten, scenes, warming_up + [:offer]) == "Kit is still holding your hand."
}
