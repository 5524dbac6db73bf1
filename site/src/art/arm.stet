// Works out how an arm has to bend. The picture's origin is above the middle of the armrest, and
// the person sits to its left.
import math { tau }
import ../rules/pose { Hand, Pose, Posture }

pub const upper_length = 76.0
pub const lower_length = 70.0

pub data Point { x: F64, y: F64 }

// A body tips about its hip.
pub const hip = Point { x: -160.0, y: 420.0 }
pub const shoulder = Point { x: -104.0, y: 252.0 }

// A body slides this far toward the armrest, and tips by this many degrees.
pub data Slant { slide: F64, degrees: F64 }

pub table slant(posture: Posture) -> Slant {
  :away    => Slant { slide: -36.0, degrees: -13.5 }
  :upright => Slant { slide: 0.0, degrees: 0.0 }
  :leaning => Slant { slide: 26.0, degrees: 10.0 }
}

// The picture agrees with the gap. It's a claim about the two of you together, so that your lean
// can't make up for their drawing away.
pub proof fn a_wider_gap_is_drawn_wider(near: (Posture, Posture), far: (Posture, Posture)) {
  require near.0.distance + near.1.distance < far.0.distance + far.1.distance
  claim slant(near.0).slide + slant(near.1).slide > slant(far.0).slide + slant(far.1).slide
  claim slant(near.0).degrees + slant(near.1).degrees > slant(far.0).degrees + slant(far.1).degrees
}

// The upper arm's angle is measured clockwise from the body's right, and the elbow's from that.
pub data Bend { upper: F64, elbow: F64 }

pub fn bend(pose: Pose) -> Bend {
  if pose.posture == :away { return Bend { upper: 94.0, elbow: 104.0 } }
  match pose.hand {
    :lap => Bend { upper: 78.0, elbow: 58.0 }
    // From this close, an exact reach would put the elbow on the other person's side.
    :popcorn if pose.posture == :leaning => Bend { upper: 85.0, elbow: -160.0 }
    :popcorn => reach(Point { x: -18.0, y: 246.0 }, pose.posture)
    :armrest => reach(Point { x: -34.0, y: 352.0 }, pose.posture)
    :open => reach(Point { x: -10.0, y: 350.0 }, pose.posture)
  }
}

// The bend that puts the hand on the target, by the law of cosines.
fn reach(target: Point, posture: Posture) -> Bend {
  Slant { slide, degrees } = slant(posture)
  from = turned(shoulder, hip, degrees)
  (dx, dy) = (target.x - from.x - slide, target.y - from.y)
  span = (dx * dx + dy * dy).sqrt()
  Bend {
    upper: dy.atan2(dx) * 360.0 / tau - degrees + corner(upper_length, span, lower_length),
    elbow: corner(upper_length, lower_length, span) - 180.0,
  }
}

// The angle between two sides of a triangle, in degrees.
fn corner(one: F64, other: F64, opposite: F64) -> F64 {
  ((one * one + other * other - opposite * opposite) / (2.0 * one * other)).acos() * 360.0 / tau
}

fn turned(point: Point, pivot: Point, degrees: F64) -> Point {
  (sine, cosine) = ((degrees * tau / 360.0).sin(), (degrees * tau / 360.0).cos())
  (dx, dy) = (point.x - pivot.x, point.y - pivot.y)
  Point { x: pivot.x + dx * cosine - dy * sine, y: pivot.y + dx * sine + dy * cosine }
}
