// Finds a move that leads toward a balanced ride, and keeps what it can of the player's work.
import ./balance { Balance, Load, balance_of, deck_pull, inspect }
import ./exact { Pull }
import ./puzzle { Puzzle }
import ./ride { Animal, Deck, Move, Ride, Seat, Weight }
import ./steering

// Each animal more multiplies the search by about thirty.
const most_to_search = 3

// A player may be close to an answer that the puzzle doesn't know of, so this looks for a quick
// finish before it steers toward the known one.
pub fn next_move(puzzle: Puzzle, ride: Ride) -> Move? {
  // The page takes none to mean "It's balanced", so a search that comes up empty mustn't give it.
  claim (result is none) == (inspect(ride) == :passes)

  if inspect(ride) == :passes { return none }
  if winning_move(ride) is some(move) { return move }
  if finishing_move(ride) is some(move) { return move }
  steering.next_move(ride, puzzle.answer)
}

// The next hint, with the pull that its deck would end with if the player followed hints from here.
// A turn has no `animal`.
pub data Clue { move: Move, animal: Animal?, deck: Deck, aim: Pull }

pub fn clue(puzzle: Puzzle, ride: Ride) -> Clue? {
  claim (result is none) == (inspect(ride) == :passes)
  claim result?.move == next_move(puzzle, ride)

  move = try next_move(puzzle, ride)
  animal = if move is :seat(id, _) { some(ride.animals[id]) } else { none }
  deck = match move {
    :seat(_, seat) => seat.deck
    :turn(turned, _) => turned
    :unseat(_) => panic("a hint never calls an animal back")
  }

  Clue { move, animal, deck, aim: deck_pull(after_hints(puzzle, ride, move), deck) }
}

fn after_hints(puzzle: Puzzle, take ride: Ride, first: Move) -> Ride {
  claim inspect(result) == :passes

  var move = first
  loop {
    ride.play(move) catch _ { panic("a hint is a legal move") }
    move = next_move(puzzle, ride) else return ride
  }
}

fn all_seats() -> List<Seat> {
  Deck.all.flat_map(deck => List.filled_by(12, mount => Seat { deck, mount }))
}

fn winning_move(ride: Ride) -> Move? {
  var moves = List<Move>()
  for deck in Deck.all {
    for steps in -5..=6 { moves.push(:turn(deck, steps)) }
  }

  for animal in 0..ride.animals.size {
    for seat in all_seats() { moves.push(:seat(animal, seat)) }
  }

  moves.first_where(move => inspect(ride.after(move) catch _ { return false }) == :passes)
}

// The first move of a way to balance the ride just by seating those who are waiting.
fn finishing_move(ride: Ride) -> Move? {
  first = try ride.animals.find_where(animal => animal.seat is none)
  weights = ride.animals.filter(animal => animal.seat is none).map(animal => animal.weight)
  if weights.size > most_to_search { return none }
  free = all_seats().filter(seat => not ride.broken.has(seat) and ride.rider(seat) is none)
  :seat(first, try first_seat(ride, balance_of(ride), weights, free))
}

// Where the first of `weights` goes, if they can all take free seats and even out the balance.
fn first_seat(ride: Ride, balance: Balance, weights: [Weight], free: [Seat]) -> Seat? {
  free.first_where(seat => {
    next = balance.plus(Load { weight: weights[0], deck: seat.deck, hour: ride.hour_of(seat) })
    if weights.size == 1 { return next.is_even() }
    first_seat(ride, next, weights[1..], free.filter(other => other != seat)) is not none
  })
}
