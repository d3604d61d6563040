// What the browser remembers between visits. Each job that's done on it is a part, in progress/.
import json { Json }
import ./attempt { Attempt }
import ./balance { inspect }
import ./ride { Deck, Ride, Seat, is_rearrangement }
import ./tour { RideNumber }

part progress/reading, progress/recording, progress/resuming
part progress/merging, progress/marks, progress/offers

// `seats` has each animal's seat, and `turns` has each deck's turn. `is_helped` is none in a record
// that an earlier version saved.
pub data Record {
  ride: RideNumber,
  seats: List<Seat?> = [],
  turns: List<Int> = [],
  has_passed: Bool = false,
  is_gold: Bool = false,
  is_helped: Bool? = none,
  try_number: Int = 0,
}

Record is Json

fn Record.has_gold(self) -> Bool { @has_passed and @is_gold }

// Other modules can't write the fields, so only its own methods change what's saved.
pub type Progress {
  pub readonly last_ride: RideNumber = 1,
  pub readonly records: List<Record> = [],
}
  // A pass is kept for good, whatever is done to the ride afterward.
  claim every method {
    every number: RideNumber {
      if (old self).has_passed(number) { @has_passed(number) }
    }
  }
  // A gold star never turns silver.
  claim every method {
    every number: RideNumber {
      if (old self).has_gold(number) { @has_gold(number) }
    }
  }
  // Starting a ride is the only way to earn either.
  claim every pub method except [remember_start] {
    every number: RideNumber {
      @has_passed(number) == (old self).has_passed(number)
        and @has_gold(number) == (old self).has_gold(number)
    }
  }

pub Progress is Json

pub fn Progress.new() -> Progress {
  claim result.last_ride == 1 and result.records.is_empty()

  Progress {}
}

pub fn Progress.has_passed(self, number: RideNumber) -> Bool {
  @records.any(record => record.ride == number and record.has_passed)
}

// Any other pass is silver.
pub fn Progress.has_gold(self, number: RideNumber) -> Bool {
  @records.any(record => record.ride == number and record.has_gold())
}

pub fn Progress.pass_count(self) -> Int { @passes().size }
pub fn Progress.gold_count(self) -> Int { @golds().size }

// Text that was edited may have two records for one ride.
fn Progress.passes(self) -> Set<RideNumber> {
  Set.of(@records.filter(record => record.has_passed).map(record => record.ride))
}

fn Progress.golds(self) -> Set<RideNumber> {
  Set.of(@records.filter(record => record.has_gold()).map(record => record.ride))
}
