// Putting a ride into the saved game, with any star that it has earned.
part of progress

pub fn Progress.remember(edit self, attempt: Attempt) {
  claim saves_just(attempt, old self, self)

  @put(attempt, is_pass: false)
}

// Saves a ride that the player has started, with a pass if it has earned one.
pub fn Progress.remember_start(edit self, attempt: Attempt) {
  claim saves_just(attempt, old self, self)
  claim every number: RideNumber {
    @has_passed(number)
      == ((old self).has_passed(number)
        or (number == attempt.number and inspect(attempt.ride) == :passes))
  }

  // A helped try never earns gold, and any other that passes does.
  claim every number: RideNumber {
    @has_gold(number)
      == ((old self).has_gold(number)
        or (number == attempt.number
          and inspect(attempt.ride) == :passes
          and not attempt.is_helped))
  }

  @put(attempt, is_pass: inspect(attempt.ride) == :passes)
}

fn Progress.put(edit self, attempt: Attempt, is_pass: Bool) {
  claim saves_just(attempt, old self, self)

  record = Record {
    ride: attempt.number,
    seats: attempt.ride.animals.map(animal => animal.seat),
    turns: Deck.all.map(deck => Int(attempt.ride.turn_of(deck))),
    has_passed: is_pass or @has_passed(attempt.number),
    is_gold: (is_pass and not attempt.is_helped) or @has_gold(attempt.number),
    is_helped: attempt.is_helped,
    try_number: attempt.try_number,
  }

  @records.retain(other => other.ride != attempt.number)
  @records.push(record)
  @last_ride = attempt.number
  proof resumes_as_described(self, attempt)
}

// The page will open on this ride, just as it is, and the other rides' records are as they were.
spec fn saves_just(attempt: Attempt, before: Progress, after: Progress) -> Bool {
  after.last_ride == attempt.number
    and (if after.resume(attempt.number) returns resumed { resumed == attempt })
    and after.records.filter(record => record.ride != attempt.number)
      == before.records.filter(record => record.ride != attempt.number)
}

proof fn resumes_as_described(progress: Progress, attempt: Attempt) {
  require progress.records.first_where(record => record.ride == attempt.number) is some(record)
    and describes(record, attempt.ride)
    and record.is_helped == attempt.is_helped
    and record.try_number == attempt.try_number
  claim if progress.resume(attempt.number) returns resumed { resumed == attempt }

  if progress.records.first_where(record => record.ride == attempt.number) is some(found)
      and progress.resume(attempt.number) returns resumed {
    prove fits(found, tour.puzzle(attempt.number).start)
    prove every id, animal in resumed.ride.animals { animal == attempt.ride.animals[id] }
  }
}
