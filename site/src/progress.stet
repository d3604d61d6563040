// What the browser remembers between visits.
import json { Json }
import ./attempt { Attempt }
import ./ride { Deck, Seat }
import ./tour { RideNumber }

// `seats` has each animal's seat, and `turns` has each deck's turn.
pub data Record {
  ride: RideNumber,
  seats: List<Seat?> = [],
  turns: List<Int> = [],
  has_passed: Bool = false,
}

Record is Json

pub data Progress { last_ride: RideNumber = 1, records: List<Record> = [] }
pub Progress is Json

pub fn Progress.has_passed(self, number: RideNumber) -> Bool {
  @records.any(record => record.ride == number and record.has_passed)
}

// A pass is kept for good, whatever is done to the ride afterward.
pub fn Progress.remember(edit self, attempt: Attempt, has_passed: Bool) {
  (number, ride) = (attempt.number, attempt.ride)
  record = Record {
    ride: number,
    seats: ride.animals.map(animal => animal.seat),
    turns: Deck.all.map(deck => Int(ride.turn_of(deck))),
    has_passed: has_passed or @has_passed(number),
  }

  @records.retain(other => other.ride != number)
  @records.push(record)
  @last_ride = number
}

// The ride as it was left, or as it starts if there's no record that fits it.
pub fn Progress.resume(self, number: RideNumber) -> Attempt {
  claim result.number == number

  start = Attempt(number)
  record = @records.first_where(record => record.ride == number) else return start
  if record.seats.size != start.ride.animals.size or record.turns.size != Deck.all.size {
    return start
  }

  replay(record, start) catch _ { start }
}

// Saved text can be edited, so it's played as moves, which can't break the rules.
fn replay(record: Record, start: Attempt) -> Attempt {
  var attempt = start
  for deck in Deck.all {
    steps = record.turns[Int(deck)].floor_mod(12) - attempt.ride.turn_of(deck)
    attempt = attempt.after(:turn(deck, steps))
  }

  for animal, saved in record.seats {
    if saved is some(seat) and attempt.ride.animals[animal].seat != seat {
      attempt = attempt.after(:seat(animal, seat))
    }
  }

  attempt
}

// The mystery rides that have been opened, and the first that hasn't.
pub fn Progress.mysteries(self) -> List<RideNumber> {
  var numbers = List<RideNumber>(), has_new = false
  for number in tour.rides.size + 1..=tour.last_ride {
    is_new = not @records.any(record => record.ride == number)
    if not (is_new and has_new) { numbers.push(number) }
    has_new = has_new or is_new
  }

  numbers
}
