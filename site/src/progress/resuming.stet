// Opening a ride as its record has it.
part of progress

// The ride as it was left, or as it starts if there's no record that fits it.
pub fn Progress.resume(self, number: RideNumber) -> Attempt {
  claim result.number == number
  claim match @records.first_where(record => record.ride == number) {
    some(record) => if fits(record, tour.puzzle(number).start) { describes(record, result.ride) }
    none => result.ride == tour.puzzle(number).start
  }

  // A ride that an earlier version saved is helped, unless it's just as it starts.
  claim result.is_helped == match @records.first_where(record => record.ride == number) {
    some(record) => record.is_helped else (result.ride != tour.puzzle(number).start)
    none => false
  }

  start = Attempt(number)
  record = @records.first_where(record => record.ride == number) else return start
  is_whole = record.seats.size == start.ride.animals.size and record.turns.size == Deck.all.size
  attempt = if is_whole {
    replay(record, start) catch _ { start }
  } else {
    start
  }

  attempt.in_try(record.try_number, record.is_helped else (attempt.ride != start.ride))
}

// Saved text can be edited, so it's played as moves, which can't break the rules.
fn replay(record: Record, start: Attempt) -> Attempt {
  proved require record.seats.size == start.ride.animals.size and record.turns.size == 3
  proved require every animal in start.ride.animals {
    animal.is_bolted == (animal.seat is not none)
  }

  claim if succeeds {
    result.number == start.number and result.is_helped == start.is_helped
  }

  claim if fits(record, start.ride) { succeeds and describes(record, result.ride) }

  var attempt = start
  for done, deck in Deck.all {
    invariant attempt.number == start.number and attempt.ride.animals == start.ride.animals
    invariant every each: Deck {
      if Int(each) < done { has_turn(record, attempt.ride, each) }
    }

    steps = record.turns[Int(deck)].floor_mod(12) - attempt.ride.turn_of(deck)
    attempt = attempt.after(:turn(deck, steps))
  }

  for animal, saved in record.seats {
    invariant attempt.number == start.number and is_rearrangement(start.ride, attempt.ride)
    invariant every deck: Deck { has_turn(record, attempt.ride, deck) }
    invariant if fits(record, start.ride) {
      every id, now in attempt.ride.animals {
        now.seat == if id < animal { record.seats[id] } else { start.ride.animals[id].seat }
      }
    }

    if saved is some(seat) and attempt.ride.animals[animal].seat != seat {
      attempt = attempt.after(:seat(animal, seat))
    }
  }

  attempt
}

// The record has an arrangement that the rules allow.
spec fn fits(record: Record, start: Ride) -> Bool {
  record.turns.size == 3
    and record.seats.size == start.animals.size
    and every id, saved in record.seats {
      (not start.animals[id].is_bolted or saved == start.animals[id].seat)
        and not (saved is some(seat) and start.broken.has(seat))
        and every other, taken in record.seats { other == id or saved is none or saved != taken }
    }
}

spec fn describes(record: Record, ride: Ride) -> Bool {
  record.turns.size == 3
    and record.seats.size == ride.animals.size
    and every id, animal in ride.animals { animal.seat == record.seats[id] }
    and every deck: Deck { has_turn(record, ride, deck) }
}

spec fn has_turn(record: Record, ride: Ride, deck: Deck) -> Bool {
  record.turns.get(Int(deck)) is some(turn) and ride.turn_of(deck) == turn.floor_mod(12)
}
