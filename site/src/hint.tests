import test_tabs { open_tab }
import ./attempt { Step, played }
import ./player { choose, notice, verdict }
import ./puzzle { Plan, solved }
import ./tour { RideNumber }

// It allows one turn for each deck, and one move for each animal.
fn hints_solve(puzzle: Puzzle, take ride: Ride) -> Bool {
  for _ in 0..3 + ride.animals.size { ride.play(next_move(puzzle, ride) else break) }

  inspect(ride) == :passes
}

test "hints solve every ride from its start" {
  set_time_limit(120s)
  for number in 1..=tour.last_ride {
    puzzle = tour.puzzle(number)
    expect hints_solve(puzzle, puzzle.start)
  }
}

// Each run tries one of these too, or the hand-made rides would seldom come up.
type Early = RideNumber where it <= 30

test "hints solve a ride from whatever mess it's in" (
  early: Early,
  other: RideNumber,
  mess: List<Step>,
) {
  set_time_limit(120s)
  expect hints_solve(tour.puzzle(early), played(early, mess).ride)
  expect hints_solve(tour.puzzle(other), played(other, mess).ride)
}

test "a hint keeps to an answer that the player has turned" {
  puzzle = tour.puzzle(12)
  var ride = solved(puzzle)
  for deck in Deck.all { ride.play(:turn(deck, 5)) }
  finished = ride
  for id, animal in finished.animals {
    if not animal.is_bolted { ride.play(:unseat(id)) }
  }

  expect next_move(puzzle, ride) is some(:seat(id, seat))
    and finished.rider(seat) is some(rider)
    and finished.animals[rider].weight == ride.animals[id].weight
}

test "a hint finishes the player's own answer, when that isn't the puzzle's" {
  empty = ". . . . . . . . . . . ."
  puzzle = Puzzle("", "", Plan.read("5 . . 2 . . 5 . . 2 . .", empty, empty), [0, 0, 0])
  var ride = copy puzzle.start
  ride.play(:seat(0, Seat { deck: :middle, mount: 1 }))
  ride.play(:seat(2, Seat { deck: :bottom, mount: 2 }))
  expect next_move(puzzle, ride) == some(:seat(1, Seat { deck: :middle, mount: 7 }))
}

test "the Hint button plays a ride to its end, and then says to start it" with test_tabs {
  set_time_limit(120s)
  tab = open_tab("/")
  choose(tab, 4)
  tab.click("Hint")
  expect notice(tab).starts_with("Hint: Turned the ")
  tab.press("h")
  expect notice(tab).starts_with("Hint: ")
  for _ in 0..4 { tab.click("Hint") }
  expect notice(tab) == "It’s balanced. Start the ride!"
  tab.click("Start the ride")
  expect verdict(tab) == "Passed: no sideways pull, and no rocking."
}
