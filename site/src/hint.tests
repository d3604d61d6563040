import test_tabs { open_tab }
import ./exact { Hour }
import ./player { choose, notice, verdict }
import ./puzzle { Plan, solved }
import ./tour { RideNumber }

// It allows one turn for each deck, and one move for each animal.
fn hints_solve(puzzle: Puzzle, take ride: Ride) -> Bool {
  for _ in 0..3 + ride.animals.size { ride.play(next_move(puzzle, ride) else break) }

  inspect(ride) == :passes
}

test "hints solve every ride of the tour" {
  set_time_limit(120s)
  for puzzle in tour.rides { expect hints_solve(puzzle, puzzle.start) }
}

type Early = RideNumber where it <= 30
type Slip = Int where 0 <= it < 12
type Mess = seat(Slip, Seat) | turn(Deck, Hour)

test "hints solve a ride from whatever mess it's in" (number: Early, mess: List<Mess>) {
  set_time_limit(120s)
  puzzle = tour.puzzle(number)
  var ride = puzzle.start
  for step in mess {
    move: Move = match step {
      :seat(animal, seat) => :seat(animal % ride.animals.size, seat)
      :turn(deck, steps) => :turn(deck, steps)
    }

    ride = ride.after(move) catch _ { continue }
  }

  expect hints_solve(puzzle, ride)
}

test "a hint keeps to an answer that the player has turned" {
  puzzle = tour.puzzle(12)
  var ride = solved(puzzle)
  for deck in Deck.all { ride.play(:turn(deck, 5)) }
  finished = ride
  for id, animal in finished.animals {
    if not animal.is_bolted { ride.play(:unseat(id)) }
  }

  expect next_move(puzzle, ride) is some(:seat(id, seat))
    and finished.rider(seat) is some(rider)
    and finished.animals[rider].weight == ride.animals[id].weight
}

test "a hint finishes the player's own answer, when that isn't the puzzle's" {
  empty = ". . . . . . . . . . . ."
  puzzle = Puzzle("", "", Plan.read("5 . . 2 . . 5 . . 2 . .", empty, empty), [0, 0, 0])
  var ride = copy puzzle.start
  ride.play(:seat(0, Seat { deck: :middle, mount: 1 }))
  ride.play(:seat(2, Seat { deck: :bottom, mount: 2 }))
  expect next_move(puzzle, ride) == some(:seat(1, Seat { deck: :middle, mount: 7 }))
}

test "the Hint button plays a ride to its end, and then says to start it" with test_tabs {
  set_time_limit(120s)
  tab = open_tab("/")
  choose(tab, 4)
  tab.click("Hint")
  expect notice(tab).starts_with("Hint: Turned the ")
  for _ in 0..5 { tab.click("Hint") }
  expect notice(tab) == "It’s balanced. Start the ride!"
  tab.click("Start the ride")
  expect verdict(tab) == "Passed: no sideways pull, and no rocking."
}
