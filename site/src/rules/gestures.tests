test "the same lean says more as its excuse wears thin" {
  scenes: List<Scene> = [:fright, :joke, :dull, :silence]
  expect scenes.map(scene => meaning(:lean, scene)) == [3, 6, 9, 15]
  expect scenes.map(scene => says(:lean, scene)) == [:little, :hint, :hint, :great_deal]
  expect scenes.map(scene => nerve_needed(:lean, scene)) == [0, 1, 1, 2]
}

test "each scene covers its own gestures" {
  expect covered_in(:joke) == [:glance, :popcorn]
  expect covered_in(:dull) == [:popcorn, :sit_back]
  expect covered_in(:chase) == [:popcorn, :rest]
  expect covered_in(:suspense).is_empty() and covered_in(:romance).is_empty()
}

test "sitting back is free, even when it says a great deal" {
  expect says(:sit_back, :silence) == :great_deal
  expect nerve_needed(:sit_back, :silence) == 0
}

fn covered_in(scene: Scene) -> List<Gesture> {
  Gesture.all.filter(gesture => says(gesture, scene) == :little)
}
