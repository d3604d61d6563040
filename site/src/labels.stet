// Where a chain's labels go, so that none overlaps another. It's all in the drawing's own units.
import vectors { vec2 }
import ./chain { Frame, Link }
import ./layout { Point }

// The room for one character, in the largest type that gauges.css gives a label.
const character = vec2(11.0, 21.0)

// How far from the drawing's middle a label's middle may be.
const bounds = vec2(130.0, 106.0)

// The shifts that a label may take, with the smallest first. Even in a corner, there are more than
// the fullest ride's other labels can block.
const shifts: List<Point> = List
  .filled_by(31 * 31, i => (i % 31 - 15, i / 31 - 15))
  .sorted_by(((x, y)) => x * x + y * y)
  .map(((x, y)) => vec2(F64(x), F64(y)) * 11.0)

data Label { middle: Point, size: Point }

fn Label.overlaps(self, other: Label) -> Bool {
  is_within(@middle - other.middle, (@size + other.size) * 0.5)
}

fn is_within(point: Point, limit: Point) -> Bool {
  point.x.abs() < limit.x and point.y.abs() < limit.y
}

// The middle of each link's label. That's beside its arrow, or else at the nearest free place.
pub fn places(chain: [Link], frame: Frame) -> List<Point> {
  var placed = List<Label>()
  for link in chain {
    size = character * vec2(F64(link.label.char_count()), 1.0)
    wanted = beside(frame.place(link.from), frame.place(link.to))
    shift = shifts.first_where(shift => {
      label = Label { middle: wanted + shift, size }
      is_within(label.middle, bounds) and not placed.any(other => other.overlaps(label))
    })

    placed.push(Label { middle: wanted + (shift else panic("some shift is free")), size })
  }

  placed.map(label => label.middle)
}

fn beside(from: Point, to: Point) -> Point {
  aside = -(to - from).perpendicular()
  from.mix(to, 0.5) + aside * 0.045 + aside.normalize_or_zero() * vec2(18.0, 12.0)
}
