// The rides, in order. The first twelve were designed by hand, and the rest are mysteries.
import ./mystery
import ./puzzle { Plan, Puzzle }

pub const last_ride = 999

pub type RideNumber = Int where 1 <= it <= last_ride

pub fn puzzle(number: RideNumber) -> Puzzle { rides.get(number - 1) else mystery.make(number) }

// Each of these brings in one idea. Their plans give the answers away.
pub const rides: List<Puzzle> = [
  Puzzle(
    "Opposite Numbers",
    "Equal weights cancel when they face each other across the same deck. Give each bolted animal its twin.",
    Plan.read(". . . . 3 . . . . . 3* .", ". . 6* . . . . . 6 . . .", ". 1 . . . . . 1* . . . ."),
    [0, 0, 0],
  ),
  Puzzle(
    "Three’s Company",
    "Three equal weights cancel too, if they’re spread evenly. Watch their arrows make a triangle.",
    Plan.read("2* . . . 2 . x . 2 . . .", ". . . . . x . . . . x .", ". 7 . x . 7* . . . 7 . ."),
    [0, 0, 0],
  ),
  Puzzle(
    "Whale Sandwich",
    "Everyone is bolted on, so turn the decks. Top and bottom must pull the same way, against the middle.",
    Plan.read(". . . 4* . . . . . . . .", ". . . . . . . . . 8* . .", ". . . 4* . . . . . . . ."),
    [5, 0, 8],
  ),
  Puzzle(
    "Out of Order",
    "A broken mount can’t hold anyone, but it turns with its deck. Move it out of your way.",
    Plan.read(". x x . 3 x . x . . x .", "x . . x x . . x . . 6* .", ". . x x 3 x . . x . x ."),
    [3, 0, 10],
  ),
  Puzzle(
    "Tug of War",
    "When unequal weights face each other, only the difference is left to balance.",
    Plan.read("x . 7* . x . x . 5 . x .", ". x . x . x . . 4 x . .", ". x 2 . x . . x x . x ."),
    [0, 5, 9],
  ),
  Puzzle(
    "Forked Tail",
    "Two equal weights that sit four mounts apart pull just like one, halfway between them.",
    Plan.read(". 3* . x . 3 x . x x . .", "x . x . . x . x . 6 . x", ". x . 3 . x x . . x x ."),
    [7, 2, 4],
  ),
  Puzzle(
    "Double Decker",
    "Two sandwiches can share a carousel. The turn that suits one has to suit the other.",
    Plan.read("2* x . 3 x . x . x x . .", "x . x . . x 4 x . 6* x .", "2 x x 3 . x . . x . x ."),
    [7, 3, 11],
  ),
  Puzzle(
    "A Whisker Away",
    "A 7 comes very close to cancelling the two bolted squid. The inspector doesn’t accept close.",
    Plan.read("x . . x . 2 . 2 . x . x", ". 4* 7 . . x . x 7 x . 4*", ". x . x . 2 x 2 . . . x"),
    [2, 0, 9],
  ),
  Puzzle(
    "Odds and Evens",
    "Animals at odd hours can only cancel each other, and so can those at even hours.",
    Plan.read("x x 5* . . x 3 x . x 6 .", ". . x . 6* x x x 4 . . x", ". . 2* . x x x . . x 3 x"),
    [9, 11, 0],
  ),
  Puzzle(
    "Hidden Triangle",
    "Take the same amount from three evenly spread weights, and their pull doesn’t change.",
    Plan.read("x x 4 x x . 6* . . x 4 .", "7* . x x 3 . x x 3 x . .", "2 . . x . x 4* x . x . x"),
    [10, 9, 7],
  ),
  Puzzle(
    "Small Fry",
    "The crabs look too light to matter. Settle the heavy riders first, and see what’s left over.",
    Plan.read(". 1 1 . . x 4* x x x 1 x", "6* . x . . . x 2 . x x x", ". x x 1 . x 3* . x x . 1"),
    [6, 5, 3],
  ),
  Puzzle(
    "The Grand Gala",
    "Eleven riders, and every trick that you know. Make the top deck match the bottom, and then answer both.",
    Plan.read("x x 7 4 x x 6* x 1 . 4 .", ". . . x . x x x x 8* 4 .", ". 5* x x 2 4 . 1 x . x x"),
    [9, 2, 4],
  ),
]
