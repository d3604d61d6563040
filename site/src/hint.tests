import test_tabs { BrowserTab, css, open_tab, wait }
import ./attempt { Step, played }
import ./labels { expect_drawn_apart }
import ./player {
  Device, choose_by_mouse, mount, notice, open_game, press_keys, pulls, readings, seat, tip_of,
  verdict, wide,
}
import ./puzzle { Plan, solved }
import ./tour { RideNumber }

// It allows one turn for each deck, and one move for each animal.
fn hints_solve(puzzle: Puzzle, take ride: Ride) -> Bool {
  for _ in 0..3 + ride.animals.size { ride.play(next_move(puzzle, ride) else break) }

  inspect(ride) == :passes
}

test "hints solve every ride from its start" {
  set_time_limit(120s)
  for number in 1..=tour.last_ride {
    puzzle = tour.puzzle(number)
    expect hints_solve(puzzle, puzzle.start)
  }
}

// Each run tries one of these too, or the hand-made rides would seldom come up.
type Early = RideNumber where it <= 30

test "hints solve a ride from whatever mess it's in" (
  early: Early,
  other: RideNumber,
  mess: List<Step>,
) {
  set_time_limit(120s)
  expect hints_solve(tour.puzzle(early), played(early, mess).ride)
  expect hints_solve(tour.puzzle(other), played(other, mess).ride)
}

test "a clue's aim is the pull that its deck has once hints have been followed" (
  number: Early,
  mess: List<Step>,
) {
  set_time_limit(120s)
  puzzle = tour.puzzle(number)
  var ride = played(number, mess).ride
  given = clue(puzzle, ride) else return
  while next_move(puzzle, ride) is some(move) { ride.play(move) }
  expect deck_pull(ride, given.deck) == given.aim
}

test "a hint keeps to an answer that the player has turned" {
  puzzle = tour.puzzle(12)
  var ride = solved(puzzle)
  for deck in Deck.all { ride.play(:turn(deck, 5)) }
  finished = ride
  for id, animal in finished.animals {
    if not animal.is_bolted { ride.play(:unseat(id)) }
  }

  expect next_move(puzzle, ride) is some(:seat(id, seat))
    and finished.rider(seat) is some(rider)
    and finished.animals[rider].weight == ride.animals[id].weight
}

test "a hint finishes the player's own answer, when that isn't the puzzle's" {
  empty = ". . . . . . . . . . . ."
  puzzle = Puzzle("", "", Plan.read("5 . . 2 . . 5 . . 2 . .", empty, empty), [0, 0, 0])
  var ride = copy puzzle.start
  ride.play(:seat(0, Seat { deck: :middle, mount: 1 }))
  ride.play(:seat(2, Seat { deck: :bottom, mount: 2 }))
  expect next_move(puzzle, ride) == some(:seat(1, Seat { deck: :middle, mount: 7 }))
}

test "the Hint button plays a ride to its end, and then says to start it" with test_tabs {
  set_time_limit(120s)
  tab = open_tab("/")
  choose_by_mouse(tab, 4)
  for label in ["Hint", "Show me"] { tab.click(label) }
  expect notice(tab).starts_with("Hint: Turned the ")
  for _ in 0..2 { tab.press("h") }
  expect notice(tab).starts_with("Hint: ")
  for _ in 0..8 { tab.click(css(".hint")) }
  expect notice(tab) == "It’s balanced. Start the ride!"
  tab.click("Start the ride")
  expect verdict(tab) == "Passed: no sideways pull, and no rocking."
}

fn button(tab: BrowserTab) -> Text { tab.texts(css(".hint")).join("") }
fn shown_aim(tab: BrowserTab) -> Text { tab.texts(css(".aim")).join("") }

test "twenty presses solve the fullest ride, with a clue before each move" with test_tabs {
  set_time_limit(120s)
  tab = open_game(device: Device { ..wide, skips_frames: true })
  choose_by_mouse(tab, 12)
  before = pulls(tab)
  tab.click("Hint")
  expect notice(tab) == "Clue: try turning the top deck. Aim for 5.82 between 5 and 6 o'clock."
  expect pulls(tab) == before and tab.is_disabled("Undo")
  tab.click("Show me")
  expect notice(tab) == "Hint: Turned the top deck 5 steps clockwise."
  for _ in 0..2 { tab.press("h") }
  expect notice(tab).starts_with("Hint: Turned the bottom deck")
  tab.press("h")
  expect notice(tab) == "Clue: try whale 7 on the top deck. Aim for 5.82 between 5 and 6 o'clock."

  for _ in 5..20 { tab.press("h") }
  expect notice(tab).starts_with("Hint: Seated") and readings(tab) == ["Closed", "Closed"]
  expect pulls(tab)[0] == "5.82 between 5 and 6 o'clock"
  wait(2s)
  expect_drawn_apart(tab)
}

test "the aim is drawn to the decks' scale, or as a ring if it's no pull" with test_tabs {
  tab = open_game(device: wide)
  seat(tab, "squid 3", "top-4")
  tab.press("h")
  expect notice(tab) == "Clue: try whale 6 on the middle deck. Aim for no pull."
  expect shown_aim(tab) == "Middle: Aim for no pull." and tab.count(css(".aim-arrow .still")) == 1

  choose_by_mouse(tab, 3)
  tab.press("h")
  tip = tip_of(tab, ".aim-arrow")
  expect shown_aim(tab) == "Top: Aim for 4.00 toward 3 o'clock." and (tip.x, tip.y) == (25.0, 0.0)
}

type Change = turn | there_and_back | seat | undo | redo | other_tab

test "any change to the ride makes it Hint again, and leaves the aim" with test_tabs {
  set_time_limit(120s)
  (tab, other) = (open_game(device: wide), open_tab("/"))
  press_keys(tab, "q q ctrl+z h")
  aim = shown_aim(tab)
  expect button(tab) == "Show me" and aim != ""
  match each(Change.all) {
    :turn => tab.press("a")
    :there_and_back => press_keys(tab, "a ctrl+z")
    :seat => seat(tab, "crab 1", "top-3")
    :undo => tab.press("ctrl+z")
    :redo => tab.press("ctrl+shift+z")
    :other_tab => other.press("a")
  }

  expect button(tab) == "Hint" and shown_aim(tab) == aim
}

test "Show me outlasts a verdict, a refused move and an animal in hand" with test_tabs {
  tab = open_game(device: wide)
  press_keys(tab, "h g")
  for target in ["Pick up crab 1", mount("middle-2"), "Show me"] { tab.click(target) }
  expect notice(tab) == "Hint: Seated whale 6 on the middle deck at 6 o’clock."
}

test "Reset, another ride and a reload each take the clue away" with test_tabs {
  tab = open_game(device: wide)
  press_keys(tab, "q h")
  match each(0..3) {
    0 => tab.click("Reset")
    1 => choose_by_mouse(tab, 2)
    else => tab.reload()
  }

  expect button(tab) == "Hint" and tab.count(css(".aim, .aim-arrow")) == 0
}
