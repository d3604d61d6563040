import ./balance { inspect }

// Plays the puzzle's own answer, by legal moves alone.
pub fn solved(puzzle: Puzzle) -> Ride {
  var ride = puzzle.start
  for deck in Deck.all { ride.play(:turn(deck, -ride.turn_of(deck))) }
  for load in puzzle.answer {
    seat = load.seat()
    if ride.rider(seat) is not none { continue }
    animal = ride.animals.find_where(animal => animal.seat is none and animal.weight == load.weight)
    ride.play(:seat(animal else panic("the queue is short of an animal"), seat))
  }

  ride
}

test "a plan becomes a queue, bolted animals, broken mounts and turned decks" {
  empty = ". . . . . . . . . . . ."
  plan = Plan.read("2 . . 5 . . 2* . . 5 . .", empty, ". x . . . . . . . . . .")
  puzzle = Puzzle("Title", "Tip", plan, [1, 0, 4])
  ride = puzzle.start
  expect ride.animals.filter(animal => animal.seat is none).map(animal => animal.weight)
    == [5, 5, 2]
  expect ride.rider(ride.seat_facing(:top, 7)) is some(id) and ride.animals[id].is_bolted
  expect ride.broken == [ride.seat_facing(:bottom, 5)]
  expect inspect(solved(puzzle)) == :passes
}
