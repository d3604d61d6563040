// Rides that are made up from their number, for those who have finished the tour.
//
// Pulls add up, so a pile of figures that each balance by themselves is balanced too. Where two
// figures share a mount, their weights become one animal, and that's what hides them.
import random { Rng }
import ./balance { Load }
import ./exact { hour_after }
import ./puzzle { Plan, Puzzle }
import ./ride { Deck, Seat, Weight }

const broken_per_deck = 4
const moods = ["Midnight", "Salty", "Tipsy", "Moonlit", "Stormy", "Drowsy", "Jolly", "Briny"]
const dances = ["Waltz", "Hornpipe", "Polka", "Whirl", "Jig", "Tango", "Reel", "Galop"]

// A number always gives the same ride, which saved games rely on.
pub fn make(number: Int) -> Puzzle {
  var rng = random.new(number)
  size = 6 + rng.below(3)
  var loads = sandwich(edit rng)
  while loads.size < size {
    figure = if rng.below(4) == 0 { sandwich(edit rng) } else { wheel(loads, edit rng) }
    loads = pile_up(loads, figure) else continue
  }

  plan = Plan { loads, bolted: heaviest_seats(loads), broken: spare_seats(loads, edit rng) }
  Puzzle(
    "The {moods[rng.below(moods.size)]} {dances[rng.below(dances.size)]}",
    "A mystery ride, made of pairs, triangles and sandwiches that may share their mounts.",
    plan,
    [rng.below(12), rng.below(12), rng.below(12)],
  )
}

// Equal weights on the top and the bottom, and their total opposite them in the middle.
fn sandwich(edit rng: Rng) -> List<Load> {
  (weight, hour) = (1 + rng.below(4), rng.below(12))
  [
    Load { weight, deck: :top, hour },
    Load { weight: 2 * weight, deck: :middle, hour: hour_after(hour, 6) },
    Load { weight, deck: :bottom, hour },
  ]
}

// Two or three equal weights, spread evenly round one deck. It usually starts on a taken mount.
fn wheel(loads: [Load], edit rng: Rng) -> List<Load> {
  anchor = loads[rng.below(loads.size)]
  first = if rng.below(4) == 0 { rng.below(12) } else { anchor.hour }
  (weight, count) = (1 + rng.below(5), 2 + rng.below(2))
  List.filled_by(count, i => Load {
    weight,
    deck: anchor.deck,
    hour: hour_after(first, i * 12 / count),
  })
}

// Returns none if that would make an animal too heavy.
fn pile_up(loads: [Load], figure: [Load]) -> List<Load>? {
  var pile: List<Load> = loads
  for load in figure {
    if pile.find_where(other => other.seat() == load.seat()) is some(at) {
      pile[at].weight = try Weight.of(pile[at].weight + load.weight)
    } else {
      pile.push(load)
    }
  }

  pile
}

fn heaviest_seats(loads: [Load]) -> List<Seat> {
  Deck.all.filter_map(deck => {
    loads.filter(load => load.deck == deck).max_by(load => load.weight).map(load => load.seat())
  })
}

fn spare_seats(loads: [Load], edit rng: Rng) -> List<Seat> {
  var seats = List<Seat>()
  for deck in Deck.all {
    spare = List
      .filled_by(12, mount => Seat { deck, mount })
      .filter(seat => not loads.any(load => load.seat() == seat))
    seats.append(rng.sample(spare, broken_per_deck))
  }

  seats
}
