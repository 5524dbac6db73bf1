// Where the hand ends up, once each joint has turned.
fn hand_at(pose: Pose) -> Point {
  angles = bend(pose)
  Slant { slide, degrees } = slant(pose.posture)
  elbow = Point { x: shoulder.x + upper_length, y: shoulder.y }
  straight = Point { x: elbow.x + lower_length, y: elbow.y }
  hand = turned(turned(turned(straight, elbow, angles.elbow), shoulder, angles.upper), hip, degrees)
  Point { x: hand.x + slide, y: hand.y }
}

test "a hand on the armrest stays put while its owner leans" {
  hand = hand_at(Pose { posture: each(Posture.upright, Posture.leaning), hand: :armrest })
  expect (hand.x + 34.0).abs() < 0.01 and (hand.y - 352.0).abs() < 0.01
}

test "a hand keeps to its own side, and is farthest off when its owner has drawn away" {
  posture = each(Posture.upright, Posture.leaning)
  [lap, popcorn, armrest, open] =
    Hand.all.map(hand => hand_at(Pose { posture, hand }).x) else panic("a new hand")
  expect hand_at(pose.withdrawn).x < lap < armrest < open < 0.0
  expect lap < popcorn < 0.0
}
