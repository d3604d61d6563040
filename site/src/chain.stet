// The two chains of arrows, as seen from straight above. These floats are only for drawing.
import vectors { vec2 }
import ./balance { balance_of, inspect }
import ./exact { Pull }
import ./layout { Point, hand }
import ./ride { Deck, Ride, Seat }

pub table Force | title: Str      | detail: Str {
  pull          | "Sideways pull" | "Each weight’s pull, seen from above"
  rock          | "Rocking"       | "Weight × height: top 3, middle 2, bottom 1"
}

// One animal's arrow. A length of one is the pull of a weight of one.
pub data Link { key animal: Int, deck: Deck, label: Text, from: Point, to: Point }

// The arrows go head to tail from the origin, a deck at a time, so that turning a deck swings its
// part of the chain as one piece. `turns` has each deck's turn in hours.
pub fn links(ride: Ride, turns: [F64], force: Force) -> List<Link> {
  var chain = List<Link>(), from = vec2(0.0, 0.0)
  for deck in Deck.all {
    for mount in 0..12 {
      animal = ride.rider(Seat { deck, mount }) else continue
      weight = ride.animals[animal].weight
      (length, label) = match force {
        :pull => (weight, "{weight}")
        :rock => (weight * deck.height, "{weight}×{deck.height}")
      }

      to = from + hand(turns[Int(deck)] + F64(mount)) * F64(length)
      chain.push(Link { animal, deck, label, from, to })
      from = to
    }
  }

  chain
}

// Where each deck's part of the first chain would end, if it began at the origin.
pub fn deck_tips(ride: Ride, turns: [F64]) -> List<Point> {
  var tips = List.filled(Deck.all.size, vec2(0.0, 0.0))
  for link in links(ride, turns, :pull) { tips[Int(link.deck)] += link.to - link.from }

  tips
}

// What's left over when the arrows are added up exactly.
pub fn gap(ride: Ride, force: Force) -> Pull {
  match force {
    :pull => balance_of(ride).pull
    :rock => balance_of(ride).rock
  }
}

// Once everyone is aboard, the panels and the inspector agree about each chain.
pub proof fn gaps_agree_with_inspection(ride: Ride) {
  require every animal in ride.animals { animal.seat is not none }
  claim gap(ride, :pull).is_zero() == (inspect(ride) is :passes | :rocks)
  claim gap(ride, :rock).is_zero() == (inspect(ride) is :passes | :pulls)
}

// A view of a chain, with its middle at the origin.
pub data Frame { middle: Point, scale: F64 }

pub fn Frame.place(self, point: Point) -> Point { (point - @middle) * @scale }

// The closest view in which the chain fits a box of this size. A short chain doesn't fill the box,
// so that a crab's arrow still looks smaller than a whale's.
pub fn Frame.around(chain: [Link], size: Point) -> Frame {
  var low = vec2(0.0, 0.0), high = vec2(0.0, 0.0)
  for link in chain {
    low = low.min(link.to)
    high = high.max(link.to)
  }

  span = (high - low).max(vec2(5.0, 5.0))
  Frame { middle: low.mix(high, 0.5), scale: min(size.x / span.x, size.y / span.y) }
}
