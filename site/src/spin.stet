// How the carousel moves while it's running. This is only for show, since the verdict is exact.
import vectors { vec2 }
import ./balance { Balance }
import ./exact { Pull }
import ./layout { Point, hand, point_of, squash }

// `hours` is how far the ride has gone round, and `tilt` is in degrees.
pub data Pose { hours: F64 = 0.0, shift: Point = vec2(0.0, 0.0), tilt: F64 = 0.0 }

pub const seconds = 6.0

// The ride speeds up, goes round twice, and slows to a stop where it began. A sideways pull drags
// it about, and rocking tips it, both more strongly the faster it goes.
pub fn pose(balance: Balance, elapsed: F64) -> Pose {
  done = (elapsed / seconds).clamp(0.0, 1.0)
  hours = 24.0 * done * done * (3.0 - 2.0 * done)
  speed = 4.0 * done * (1.0 - done)
  Pose {
    hours,
    shift: swing(balance.pull, hours) * vec2(1.0, squash) * (34.0 * speed),
    tilt: swing(balance.rock, hours).x * 6.0 * speed,
  }
}

// Where a pull points after it has gone round by `hours`. Its length is below one, and even the
// least pull is large enough to see.
fn swing(pull: Pull, hours: F64) -> Point {
  if pull.is_zero() { return vec2(0.0, 0.0) }
  way = point_of(pull).normalize_or_zero()
  strength = (pull.length() + 3.0) / (pull.length() + 10.0)
  way.rotate(hand(hours + 3.0)) * strength
}
