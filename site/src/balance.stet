// Whether a ride passes its inspection.
import ./exact { Hour, Pull, toward }
import ./ride { Animal, Deck, Ride, Seat, Weight }

// A seated animal, as the pole feels it.
pub data Load { weight: Weight, deck: Deck, hour: Hour }

pub data Balance { pull: Pull = Pull {}, rock: Pull = Pull {} }

pub type Verdict = waiting(count: Int) | pulls_and_rocks | pulls | rocks | passes

// The mount that it's on, if its deck hasn't been turned.
pub fn Load.seat(self) -> Seat { Seat { deck: @deck, mount: @hour } }

pub fn Balance.plus(self, load: Load) -> Balance {
  pull = toward(load.hour).times(load.weight)
  Balance { pull: @pull.plus(pull), rock: @rock.plus(pull.times(load.deck.height)) }
}

pub fn Balance.is_even(self) -> Bool { @pull.is_zero() and @rock.is_zero() }

pub fn balance_of(ride: Ride) -> Balance {
  claim every part: Part {
    part_of(result.pull, part) == ride.animals.sum(animal => pull_by(ride, animal, part))
  }

  claim every part: Part {
    part_of(result.rock, part) == ride.animals.sum(animal => rock_by(ride, animal, part))
  }

  var balance = Balance {}
  for animal in ride.animals {
    seat = animal.seat else continue
    balance =
      balance.plus(Load { weight: animal.weight, deck: seat.deck, hour: ride.hour_of(seat) })
  }

  balance
}

// One deck's total pull, in which its height doesn't count.
pub fn deck_pull(ride: Ride, deck: Deck) -> Pull {
  claim every part: Part {
    part_of(result, part) == pull_on_deck(ride, ride.animals, deck, part)
  }

  var pull = Pull {}
  for animal in ride.animals {
    seat = animal.seat else continue
    if seat.deck == deck {
      pull = pull.plus(toward(ride.hour_of(seat)).times(animal.weight))
    }
  }

  pull
}

pub fn inspect(ride: Ride) -> Verdict {
  spec is_full = every animal in ride.animals { animal.seat is not none }
  spec pull_cancels = every part: Part {
    ride.animals.sum(animal => pull_by(ride, animal, part)) == 0
  }

  spec rock_cancels = every part: Part {
    ride.animals.sum(animal => rock_by(ride, animal, part)) == 0
  }

  claim (result == :passes) == (is_full and pull_cancels and rock_cancels)
  claim (result == :pulls) == (is_full and not pull_cancels and rock_cancels)
  claim (result == :rocks) == (is_full and pull_cancels and not rock_cancels)
  claim (result is :waiting(_)) == not is_full
  claim if result is :waiting(count) { count == ride.animals.count(animal => animal.seat is none) }

  waiting = ride.waiting_count()
  if waiting > 0 { return :waiting(waiting) }
  balance = balance_of(ride)
  match (balance.pull.is_zero(), balance.rock.is_zero()) {
    (true, true) => :passes
    (true, false) => :rocks
    (false, true) => :pulls
    (false, false) => :pulls_and_rocks
  }
}

// The claims speak of a pull by the four whole numbers that it's made of.
pub type Part = east_whole | east_roots | north_whole | north_roots

spec fn part_of(pull: Pull, part: Part) -> Int {
  match part {
    :east_whole => pull.east.whole
    :east_roots => pull.east.roots
    :north_whole => pull.north.whole
    :north_roots => pull.north.roots
  }
}

spec fn pull_by(ride: Ride, animal: Animal, part: Part) -> Int {
  seat = animal.seat else return 0
  animal.weight * part_of(toward(ride.hour_of(seat)), part)
}

spec fn rock_by(ride: Ride, animal: Animal, part: Part) -> Int {
  seat = animal.seat else return 0
  pull_by(ride, animal, part) * match seat.deck {
    :bottom => 1
    :middle => 2
    :top => 3
  }
}

spec fn pull_on_deck(ride: Ride, animals: [Animal], deck: Deck, part: Part) -> Int {
  animals.sum(animal => if animal.seat?.deck == deck { pull_by(ride, animal, part) } else { 0 })
}

proof fn sums_split_by_deck(ride: Ride, animals: [Animal], part: Part) {
  spec top = pull_on_deck(ride, animals, :top, part)
  spec middle = pull_on_deck(ride, animals, :middle, part)
  spec bottom = pull_on_deck(ride, animals, :bottom, part)
  claim animals.sum(animal => pull_by(ride, animal, part)) == top + middle + bottom
  claim animals.sum(animal => rock_by(ride, animal, part)) == 3 * top + 2 * middle + bottom

  if animals.size > 0 { sums_split_by_deck(ride, animals[..animals.size - 1], part) }
}

// The help tells players what a balanced ride looks like, and this holds it to its word.
pub proof fn balanced_rides_are_sandwiches(ride: Ride, part: Part) {
  require inspect(ride) == :passes

  spec top = pull_on_deck(ride, ride.animals, :top, part)
  claim pull_on_deck(ride, ride.animals, :bottom, part) == top
  claim pull_on_deck(ride, ride.animals, :middle, part) == -2 * top

  sums_split_by_deck(ride, ride.animals, part)
}

// A ride that passes can't twist its pole at any height, wherever that's held. So the choice of the
// floor as the pivot makes no difference to which rides pass.
pub proof fn steady_about_any_pivot(ride: Ride, pivot: Int, part: Part) {
  require inspect(ride) == :passes
  claim ride.animals.sum(
    animal => rock_by(ride, animal, part) - pivot * pull_by(ride, animal, part)
  ) == 0
}
