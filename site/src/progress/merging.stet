// Putting two copies of the saved game together.
part of progress

// Lays this game over an older one. It has the stars of both, and the older one's arrangement only
// for a ride that this has no record of.
pub fn Progress.over(self, older: Progress) -> Progress {
  claim result.last_ride == @last_ride
  claim every number: RideNumber {
    result.has_passed(number) == (@has_passed(number) or older.has_passed(number))
      and result.has_gold(number) == (@has_gold(number) or older.has_gold(number))
  }

  claim every number: RideNumber {
    arrangement(result, number) == (arrangement(self, number) else arrangement(older, number))
  }

  // It keeps this game's help, and takes the older one's unless this has gone on to a later try.
  claim every number: RideNumber {
    if record_of(self, number) is some(upper) {
      record_of(result, number) is some(both)
        and both.is_helped
          == if is_helped_since(older.records, number, upper.try_number) {
            some(true)
          } else {
            upper.is_helped
          }
    } else {
      record_of(result, number) == record_of(older, number)
    }
  }

  rides = Set.of(@records.map(record => record.ride))
  (passes, golds, helped) = (older.passes(), older.golds(), older.helped_tries())
  others = older.records.filter(record => not rides.has(record.ride))
  merged = @records.map(record => Record {
    ..record.with_help(helped.get(record.ride)),
    has_passed: record.has_passed or passes.has(record.ride),
    is_gold: record.has_gold() or golds.has(record.ride),
  })

  Progress { last_ride: @last_ride, records: others + merged }
}

// The seats and turns that `resume` goes by.
spec fn arrangement(progress: Progress, number: Int) -> (List<Seat?>, List<Int>)? {
  record_of(progress, number).map(record => (record.seats, record.turns))
}

spec fn record_of(progress: Progress, number: Int) -> Record? {
  progress.records.first_where(record => record.ride == number)
}

spec fn is_helped_since(records: [Record], number: Int, try_number: Int) -> Bool {
  any record in records {
    record.ride == number and record.is_helped == true and record.try_number >= try_number
  }
}

// The number of the latest helped try, for each ride that has one.
fn Progress.helped_tries(self) -> Map<RideNumber, Int> {
  claim every number: RideNumber {
    every least: Int {
      (result.get(number) is some(latest) and latest >= least)
        == is_helped_since(@records, number, least)
    }
  }

  var tries = Map<RideNumber, Int>()
  for record in @records {
    if record.is_helped == true {
      tries[record.ride] = max(record.try_number, tries.get(record.ride) else record.try_number)
    }
  }

  tries
}

fn Record.with_help(take self, helped_try: Int?) -> Record {
  if helped_try is some(try_number) and try_number >= @try_number {
    return Record { ..self, is_helped: true, try_number }
  }

  self
}

// Whether the other game has a pass, a gold star or a helped ride that this one doesn't.
pub fn Progress.lacks(self, other: Progress) -> Bool {
  (passes, golds, helped) = (@passes(), @golds(), @helped_tries())
  other.records.any(record => {
    (record.has_passed and not passes.has(record.ride))
      or (record.has_gold() and not golds.has(record.ride))
      or (record.is_helped == true and not helped.has(record.ride))
  })
}
