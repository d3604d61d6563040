import codec
import sha256
import ./balance { inspect }
import ./puzzle { solved }
import ./ride { Deck }

test "every ride of the tour starts unsolved, and can be solved by legal moves" {
  for puzzle in rides {
    expect inspect(puzzle.start) != :passes
    expect inspect(solved(puzzle)) == :passes
  }
}

// All that a saved game relies on. It names an animal by its place in this order, which has a
// bolted animal's deck and mount after its weight. Each deck's turn and broken mounts follow.
fn layout(number: RideNumber) -> Text {
  start = puzzle(number).start
  animals = start.animals.map(animal => match animal.seat {
    some(seat) => "{animal.weight}@{seat.deck.name}-{seat.mount}"
    none => "{animal.weight}"
  })

  decks = Deck.all.map(deck => {
    broken = start.broken.filter(seat => seat.deck == deck).map(seat => seat.mount).sorted()
    "+{start.turn_of(deck)} x{broken.map(mount => "{mount}").join(",")}"
  })

  "{animals.join(" ")} | {decks.join(" | ")}"
}

fn fingerprint(first: RideNumber, last: RideNumber) -> Text {
  var layouts = ""
  for number in first..=last { layouts.add("{layout(number)}\n") }

  codec.hex(sha256.sha256(layouts)[..8])
}

// These two tables record the rides that players have. If one fails, a change has given a number
// another ride, and would spoil their saved games. Mend the code, and not the table.
test layout {
  4   => "6@middle-10 3 3 | +3 x1,2,5,7,10 | +0 x0,3,4,7 | +10 x2,3,5,8,10"
  13  => "8@middle-5 6 4@top-11 4@bottom-11 3 3 | +6 x0,1,2,7 | +8 x0,4,6,9 | +8 x0,2,7,9"
  15  => "8@bottom-2 6@middle-8 5 5 4 3@top-2 2 2 | +10 x0,6,8,11 | +2 x1,2,3,4 | +2 x0,4,5,7"
  999 => "4@top-8 4@middle-2 2@bottom-8 2 1 1 | +9 x3,4,5,10 | +0 x1,3,4,8 | +5 x0,4,5,6"
}

test fingerprint {
  1, 12    => "35e360c272315f65"
  13, 99   => "66fbc58d08860d1d"
  100, 399 => "dc0889d7fcb7cf9d"
  400, 699 => "f5135a53b9382814"
  700, 999 => "ae01b3dc6a876dca"
}
