// What the browser remembers between visits.
import json { Json }
import ./attempt { Attempt }
import ./balance { inspect }
import ./ride { Deck, Seat }
import ./tour { RideNumber }

// `seats` has each animal's seat, and `turns` has each deck's turn.
pub data Record {
  ride: RideNumber,
  seats: List<Seat?> = [],
  turns: List<Int> = [],
  has_passed: Bool = false,
}

Record is Json

// Other files can't write the fields, so only the methods here change what's saved.
pub type Progress {
  pub readonly last_ride: RideNumber = 1,
  pub readonly records: List<Record> = [],
}
  // A pass is kept for good, whatever is done to the ride afterward.
  claim every method {
    every number: RideNumber {
      if (old self).has_passed(number) { @has_passed(number) }
    }
  }
  // Starting a ride is the only way to earn one.
  claim every pub method except [remember_start] {
    every number: RideNumber { @has_passed(number) == (old self).has_passed(number) }
  }

pub Progress is Json

pub fn Progress.new() -> Progress {
  claim result.last_ride == 1 and result.records.is_empty()

  Progress {}
}

pub fn Progress.has_passed(self, number: RideNumber) -> Bool {
  @records.any(record => record.ride == number and record.has_passed)
}

pub fn Progress.remember(edit self, attempt: Attempt) {
  claim saves_just(attempt, old self, self)

  @put(attempt, is_pass: false)
}

// Saves a ride that the player has started, with a pass if it has earned one.
pub fn Progress.remember_start(edit self, attempt: Attempt) {
  claim saves_just(attempt, old self, self)
  claim every number: RideNumber {
    @has_passed(number)
      == ((old self).has_passed(number)
        or (number == attempt.number and inspect(attempt.ride) == :passes))
  }

  @put(attempt, is_pass: inspect(attempt.ride) == :passes)
}

// The page will open on this ride, and the other rides' records are as they were.
spec fn saves_just(attempt: Attempt, before: Progress, after: Progress) -> Bool {
  after.last_ride == attempt.number
    and after.records.filter(record => record.ride != attempt.number)
      == before.records.filter(record => record.ride != attempt.number)
}

fn Progress.put(edit self, attempt: Attempt, is_pass: Bool) {
  record = Record {
    ride: attempt.number,
    seats: attempt.ride.animals.map(animal => animal.seat),
    turns: Deck.all.map(deck => Int(attempt.ride.turn_of(deck))),
    has_passed: is_pass or @has_passed(attempt.number),
  }

  @records.retain(other => other.ride != attempt.number)
  @records.push(record)
  @last_ride = attempt.number
}

// The ride as it was left, or as it starts if there's no record that fits it.
pub fn Progress.resume(self, number: RideNumber) -> Attempt {
  claim result.number == number

  start = Attempt(number)
  record = @records.first_where(record => record.ride == number) else return start
  if record.seats.size != start.ride.animals.size or record.turns.size != Deck.all.size {
    return start
  }

  replay(record, start) catch _ { start }
}

// Saved text can be edited, so it's played as moves, which can't break the rules.
fn replay(record: Record, start: Attempt) -> Attempt {
  var attempt = start
  for deck in Deck.all {
    steps = record.turns[Int(deck)].floor_mod(12) - attempt.ride.turn_of(deck)
    attempt = attempt.after(:turn(deck, steps))
  }

  for animal, saved in record.seats {
    if saved is some(seat) and attempt.ride.animals[animal].seat != seat {
      attempt = attempt.after(:seat(animal, seat))
    }
  }

  attempt
}

// The mystery rides that have been opened, and the first that hasn't.
pub fn Progress.mysteries(self) -> List<RideNumber> {
  var numbers = List<RideNumber>(), has_new = false
  for number in tour.rides.size + 1..=tour.last_ride {
    is_new = not @records.any(record => record.ride == number)
    if not (is_new and has_new) { numbers.push(number) }
    has_new = has_new or is_new
  }

  numbers
}
