import ./balance { inspect }
import ./exact { Hour }
import ./puzzle { solved }
import ./ride { Deck, Refusal, Seat }

// Makes the moves that lead to the ride's own answer.
pub fn finished(number: RideNumber) -> Attempt {
  answer = solved(tour.puzzle(number))
  var attempt = Attempt(number)
  for deck in Deck.all {
    attempt = attempt.after(:turn(deck, -attempt.ride.turn_of(deck)))
  }

  for id, animal in answer.animals {
    if not animal.is_bolted and animal.seat is some(seat) {
      attempt = attempt.after(:seat(id, seat))
    }
  }

  attempt
}

// An animal's number is taken modulo the ride's, so that most of these are legal.
pub type Step = seat(u8, Seat) | unseat(u8) | turn(Deck, Hour)

// Takes those of the steps that the rules allow.
pub fn played(number: RideNumber, steps: [Step]) -> Attempt {
  var attempt = Attempt(number)
  count = attempt.ride.animals.size
  for step in steps {
    move: Move = match step {
      :seat(animal, seat) => :seat(Int(animal) % count, seat)
      :unseat(animal) => :unseat(Int(animal) % count)
      :turn(deck, hours) => :turn(deck, hours)
    }

    attempt = attempt.after(move) catch _ { continue }
  }

  attempt
}

test "an attempt can be played to its end" (number: RideNumber) {
  attempt = finished(number)
  expect attempt.ride == solved(tour.puzzle(number)) and inspect(attempt.ride) == :passes
}

test "an attempt passes on the reason for a refusal" {
  attempt = Attempt(2)
  expect attempt.after(:seat(0, attempt.ride.broken[0])) fails Refusal.broken_mount
  expect attempt.after(:unseat(1)) fails Refusal.bolted_animal
}
