// A puzzle is made backward from its answer, so that it's sure to have one.
import ./balance { Load }
import ./ride { Deck, Ride, Seat, Weight }

// A balanced carousel whose decks haven't been turned, so that each mount faces its own hour.
pub data Plan { loads: List<Load> = [], bolted: List<Seat> = [], broken: List<Seat> = [] }

pub type Puzzle {
  pub readonly title: Text,
  pub readonly tip: Text,
  pub readonly start: Ride,
  pub readonly answer: List<Load>,
}
  // Only bolted animals start aboard.
  claim every animal in @start.animals { animal.is_bolted == (animal.seat is not none) }

// Sends the loose animals to the queue, heaviest first, and turns each deck away from the answer.
pub fn Puzzle.new(title: Str, tip: Str, plan: Plan, turns: [Int; 3]) -> Puzzle {
  var start = Ride(plan.broken)
  for load in plan.loads.sorted_by(load => -load.weight) {
    seat = load.seat()
    if plan.bolted.has(seat) {
      start.bolt_on(load.weight, seat)
    } else {
      start.add_to_queue(load.weight)
    }
  }

  for deck in Deck.all {
    start.play(:turn(deck, turns[Int(deck)])) catch _ { panic("a turn is never refused") }
  }

  Puzzle { title, tip, start, answer: plan.loads }
}

// Reads a row of twelve words for each deck, from the top down. A mount is "." if it's empty, "x"
// if it's broken, and otherwise its animal's weight, with a "*" if that's bolted on.
pub fn Plan.read(top: Str, middle: Str, bottom: Str) -> Plan {
  var plan = Plan {}
  for (deck, row) in [(Deck.top, top), (Deck.middle, middle), (Deck.bottom, bottom)] {
    words = row.split(' ').list()
    if words.size != 12 { panic("a deck has twelve mounts") }
    for mount in 0..12 { plan.add(Seat { deck, mount }, words[mount]) }
  }

  plan
}

fn Plan.add(edit self, seat: Seat, word: Str) {
  if word == "." { return }
  if word == "x" { return @broken.push(seat) }
  digits = word.strip_suffix("*") else word
  weight = Weight.of(digits.to_int() else 0) else panic("a weight is from 1 to 9")
  @loads.push(Load { weight, deck: seat.deck, hour: seat.mount })
  if digits != word { @bolted.push(seat) }
}
