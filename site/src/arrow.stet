import ./layout { Point }

// An arrow in its deck's color. `bow` bends it sideways by a share of its length, and `flare`
// spreads each barb by a share of the head's.
pub view Arrow(from: Point, to: Point, bow: F64 = 0.0, head: F64 = 11.0, flare: F64 = 0.48) {
  bend = from.mix(to, 0.5) - (to - from).perpendicular() * bow
  back = (bend - to).normalize_or_zero() * min(head, (to - from).length() * 0.7)
  barb = back.perpendicular() * flare

  <g class="arrow">
    <path class="shaft" d="M{pair(from)} Q{pair(bend)} {pair(to + back * 0.8)}"/>
    <path class="head" d="M{pair(to)} L{pair(to + back + barb)} L{pair(to + back - barb)} z"/>
  </g>
}

fn pair(point: Point) -> Text { "{point.x.to_fixed(1)} {point.y.to_fixed(1)}" }
