// Where things are in the carousel's picture. The pole is at x = 0, and y runs down.
import math { tau }
import vectors { Vec2, vec2 }
import ./exact { Hour, Pull }
import ./ride { Deck }

pub type Point = Vec2<F64>

// A place in the picture. Which mount is there depends on how its deck is turned.
pub data Spot { deck: Deck, hour: Hour }

pub const width = 720.0
pub const height = 880.0

// The mounts stand on a circle, which looks squashed since it's seen from a little above.
pub const radius = 256.0
pub const squash = 0.25

pub fn hub(deck: Deck) -> Point { vec2(0.0, 890.0 - 200.0 * F64(deck.height)) }

// The direction of a clock's hand, seen from straight above. The hour may have a fraction.
pub fn hand(hour: F64) -> Point { vec2((tau * hour / 12.0).sin(), -(tau * hour / 12.0).cos()) }

// Where a pull's arrow ends, seen from straight above, if it begins at the origin.
pub fn point_of(pull: Pull) -> Point { vec2(pull.east.approximate(), -pull.north.approximate()) }

pub fn mount_point(deck: Deck, hour: F64) -> Point {
  hub(deck) + vec2(hand(hour).x, hand(hour).y * squash) * radius
}

pub fn nearest_hour(hour: F64) -> Hour { hour.floor_mod(12.0).round().to_int_clamped(0, 12) % 12 }

// From -6 to 6 hours, where more than zero is clockwise.
pub fn shorter_way(from: F64, to: F64) -> F64 { (to - from + 6.0).floor_mod(12.0) - 6.0 }

// The hour at which a point lies, as seen from a deck's hub.
pub fn hour_at(deck: Deck, point: Point) -> F64 {
  away = point - hub(deck)
  away.x.atan2(-away.y / squash) * 12.0 / tau
}

// The nearest mount, if any is in reach. Riders stand above their mounts, so it aims a little high.
pub fn spot_near(point: Point) -> Spot? {
  var nearest: Spot? = none, reach = 72.0
  for deck in Deck.all {
    for hour in 0..12 {
      distance = (mount_point(deck, F64(hour)) - vec2(0.0, 8.0) - point).length()
      if distance < reach { (nearest, reach) = (Spot { deck, hour }, distance) }
    }
  }

  nearest
}

pub fn translation(point: Point) -> Text {
  "translate({point.x.to_fixed(1)} {point.y.to_fixed(1)})"
}
