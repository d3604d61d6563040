// What the browser remembers between visits.
import json { Json }
import ./attempt { Attempt }
import ./balance { inspect }
import ./ride { Deck, Ride, Seat, is_rearrangement }
import ./tour { RideNumber }

// `seats` has each animal's seat, and `turns` has each deck's turn. `is_helped` is none in a record
// that an earlier version saved.
pub data Record {
  ride: RideNumber,
  seats: List<Seat?> = [],
  turns: List<Int> = [],
  has_passed: Bool = false,
  is_gold: Bool = false,
  is_helped: Bool? = none,
  try_number: Int = 0,
}

Record is Json

fn Record.has_gold(self) -> Bool { @has_passed and @is_gold }

// Other files can't write the fields, so only the methods here change what's saved.
pub type Progress {
  pub readonly last_ride: RideNumber = 1,
  pub readonly records: List<Record> = [],
}
  // A pass is kept for good, whatever is done to the ride afterward.
  claim every method {
    every number: RideNumber {
      if (old self).has_passed(number) { @has_passed(number) }
    }
  }
  // A gold star never turns silver.
  claim every method {
    every number: RideNumber {
      if (old self).has_gold(number) { @has_gold(number) }
    }
  }
  // Starting a ride is the only way to earn either.
  claim every pub method except [remember_start] {
    every number: RideNumber {
      @has_passed(number) == (old self).has_passed(number)
        and @has_gold(number) == (old self).has_gold(number)
    }
  }

pub Progress is Json

pub fn Progress.new() -> Progress {
  claim result.last_ride == 1 and result.records.is_empty()

  Progress {}
}

// Reads a saved game, and keeps what it can of one that has a bad value somewhere.
pub fn Progress.read(text: Str) -> Progress? {
  if json.try_decode<Progress>(text) is some(whole) { return whole }
  saved = json.parse(text) catch _ { return none }
  records = try saved.at("records").as_list()
  Progress {
    last_ride: ride_number(saved.at("last_ride")) else 1,
    records: records.filter_map(record => read_record(record)),
  }
}

// A record whose seats or turns can't be read still has its star and its help.
fn read_record(saved: json.Node) -> Record? {
  saved.decode<Record>() catch _ {
    Record {
      ride: try ride_number(saved.at("ride")),
      has_passed: saved.at("has_passed").as_bool() == true,
      is_gold: saved.at("is_gold").as_bool() == true,
      is_helped: saved.at("is_helped").as_bool(),
      try_number: saved.at("try_number").as_int() else 0,
    }
  }
}

fn ride_number(saved: json.Node) -> RideNumber? { RideNumber.of(try saved.as_int()) }

pub fn Progress.has_passed(self, number: RideNumber) -> Bool {
  @records.any(record => record.ride == number and record.has_passed)
}

// Any other pass is silver.
pub fn Progress.has_gold(self, number: RideNumber) -> Bool {
  @records.any(record => record.ride == number and record.has_gold())
}

pub fn Progress.pass_count(self) -> Int { @passes().size }
pub fn Progress.gold_count(self) -> Int { @golds().size }

// Text that was edited may have two records for one ride.
fn Progress.passes(self) -> Set<RideNumber> {
  Set.of(@records.filter(record => record.has_passed).map(record => record.ride))
}

fn Progress.golds(self) -> Set<RideNumber> {
  Set.of(@records.filter(record => record.has_gold()).map(record => record.ride))
}

pub fn Progress.remember(edit self, attempt: Attempt) {
  claim saves_just(attempt, old self, self)

  @put(attempt, is_pass: false)
}

// Saves a ride that the player has started, with a pass if it has earned one.
pub fn Progress.remember_start(edit self, attempt: Attempt) {
  claim saves_just(attempt, old self, self)
  claim every number: RideNumber {
    @has_passed(number)
      == ((old self).has_passed(number)
        or (number == attempt.number and inspect(attempt.ride) == :passes))
  }

  // A helped try never earns gold, and any other that passes does.
  claim every number: RideNumber {
    @has_gold(number)
      == ((old self).has_gold(number)
        or (number == attempt.number
          and inspect(attempt.ride) == :passes
          and not attempt.is_helped))
  }

  @put(attempt, is_pass: inspect(attempt.ride) == :passes)
}

fn Progress.put(edit self, attempt: Attempt, is_pass: Bool) {
  claim saves_just(attempt, old self, self)

  record = Record {
    ride: attempt.number,
    seats: attempt.ride.animals.map(animal => animal.seat),
    turns: Deck.all.map(deck => Int(attempt.ride.turn_of(deck))),
    has_passed: is_pass or @has_passed(attempt.number),
    is_gold: (is_pass and not attempt.is_helped) or @has_gold(attempt.number),
    is_helped: attempt.is_helped,
    try_number: attempt.try_number,
  }

  @records.retain(other => other.ride != attempt.number)
  @records.push(record)
  @last_ride = attempt.number
  proof resumes_as_described(self, attempt)
}

// Lays this game over an older one. It has the stars of both, and the older one's arrangement only
// for a ride that this has no record of.
pub fn Progress.over(self, older: Progress) -> Progress {
  claim result.last_ride == @last_ride
  claim every number: RideNumber {
    result.has_passed(number) == (@has_passed(number) or older.has_passed(number))
      and result.has_gold(number) == (@has_gold(number) or older.has_gold(number))
  }

  claim every number: RideNumber {
    arrangement(result, number) == (arrangement(self, number) else arrangement(older, number))
  }

  // It keeps this game's help, and takes the older one's unless this has gone on to a later try.
  claim every number: RideNumber {
    if record_of(self, number) is some(upper) {
      record_of(result, number) is some(both)
        and both.is_helped
          == if is_helped_since(older.records, number, upper.try_number) {
            some(true)
          } else {
            upper.is_helped
          }
    } else {
      record_of(result, number) == record_of(older, number)
    }
  }

  rides = Set.of(@records.map(record => record.ride))
  (passes, golds, helped) = (older.passes(), older.golds(), older.helped_tries())
  others = older.records.filter(record => not rides.has(record.ride))
  merged = @records.map(record => Record {
    ..record.with_help(helped.get(record.ride)),
    has_passed: record.has_passed or passes.has(record.ride),
    is_gold: record.has_gold() or golds.has(record.ride),
  })

  Progress { last_ride: @last_ride, records: others + merged }
}

// The number of the latest helped try, for each ride that has one.
fn Progress.helped_tries(self) -> Map<RideNumber, Int> {
  claim every number: RideNumber {
    every least: Int {
      (result.get(number) is some(latest) and latest >= least)
        == is_helped_since(@records, number, least)
    }
  }

  var tries = Map<RideNumber, Int>()
  for record in @records {
    if record.is_helped == true {
      tries[record.ride] = max(record.try_number, tries.get(record.ride) else record.try_number)
    }
  }

  tries
}

fn Record.with_help(take self, helped_try: Int?) -> Record {
  if helped_try is some(try_number) and try_number >= @try_number {
    return Record { ..self, is_helped: true, try_number }
  }

  self
}

// Just the rides that have gold or are helped, without their arrangements.
pub fn Progress.marks(self) -> Progress {
  claim every number: RideNumber { result.has_gold(number) == @has_gold(number) }

  marked = @records.filter(record => record.has_gold() or record.is_helped == true)
  Progress { records: marked.map(record => Record { ..record, seats: [], turns: [] }) }
}

// Whether the other game has a pass, a gold star or a helped ride that this one doesn't.
pub fn Progress.lacks(self, other: Progress) -> Bool {
  (passes, golds, helped) = (@passes(), @golds(), @helped_tries())
  other.records.any(record => {
    (record.has_passed and not passes.has(record.ride))
      or (record.has_gold() and not golds.has(record.ride))
      or (record.is_helped == true and not helped.has(record.ride))
  })
}

// The ride as it was left, or as it starts if there's no record that fits it.
pub fn Progress.resume(self, number: RideNumber) -> Attempt {
  claim result.number == number
  claim match @records.first_where(record => record.ride == number) {
    some(record) => if fits(record, tour.puzzle(number).start) { describes(record, result.ride) }
    none => result.ride == tour.puzzle(number).start
  }

  // A ride that an earlier version saved is helped, unless it's just as it starts.
  claim result.is_helped == match @records.first_where(record => record.ride == number) {
    some(record) => record.is_helped else (result.ride != tour.puzzle(number).start)
    none => false
  }

  start = Attempt(number)
  record = @records.first_where(record => record.ride == number) else return start
  is_whole = record.seats.size == start.ride.animals.size and record.turns.size == Deck.all.size
  attempt = if is_whole {
    replay(record, start) catch _ { start }
  } else {
    start
  }

  attempt.in_try(record.try_number, record.is_helped else (attempt.ride != start.ride))
}

// Saved text can be edited, so it's played as moves, which can't break the rules.
fn replay(record: Record, start: Attempt) -> Attempt {
  proved require record.seats.size == start.ride.animals.size and record.turns.size == 3
  proved require every animal in start.ride.animals {
    animal.is_bolted == (animal.seat is not none)
  }

  claim if succeeds {
    result.number == start.number and result.is_helped == start.is_helped
  }

  claim if fits(record, start.ride) { succeeds and describes(record, result.ride) }

  var attempt = start
  for done, deck in Deck.all {
    invariant attempt.number == start.number and attempt.ride.animals == start.ride.animals
    invariant every each: Deck {
      if Int(each) < done { has_turn(record, attempt.ride, each) }
    }

    steps = record.turns[Int(deck)].floor_mod(12) - attempt.ride.turn_of(deck)
    attempt = attempt.after(:turn(deck, steps))
  }

  for animal, saved in record.seats {
    invariant attempt.number == start.number and is_rearrangement(start.ride, attempt.ride)
    invariant every deck: Deck { has_turn(record, attempt.ride, deck) }
    invariant if fits(record, start.ride) {
      every id, now in attempt.ride.animals {
        now.seat == if id < animal { record.seats[id] } else { start.ride.animals[id].seat }
      }
    }

    if saved is some(seat) and attempt.ride.animals[animal].seat != seat {
      attempt = attempt.after(:seat(animal, seat))
    }
  }

  attempt
}

// The mystery rides that have been opened, and the first that hasn't.
pub fn Progress.mysteries(self) -> List<RideNumber> {
  claim every number: RideNumber { result.has(number) == is_offered(self, number) }

  var numbers = List<RideNumber>(), has_new = false
  for number in tour.rides.size + 1..=tour.last_ride {
    invariant has_new == any earlier in 13..number { not is_opened(self, earlier) }
    invariant every each: RideNumber {
      numbers.has(each) == (each < number and is_offered(self, each))
    }

    is_new = not @records.any(record => record.ride == number)
    if not (is_new and has_new) { numbers.push(number) }
    has_new = has_new or is_new
  }

  numbers
}

// The rest of this file is for the claims above.

// The page will open on this ride, just as it is, and the other rides' records are as they were.
spec fn saves_just(attempt: Attempt, before: Progress, after: Progress) -> Bool {
  after.last_ride == attempt.number
    and (if after.resume(attempt.number) returns resumed { resumed == attempt })
    and after.records.filter(record => record.ride != attempt.number)
      == before.records.filter(record => record.ride != attempt.number)
}

// The seats and turns that `resume` goes by.
spec fn arrangement(progress: Progress, number: Int) -> (List<Seat?>, List<Int>)? {
  record_of(progress, number).map(record => (record.seats, record.turns))
}

spec fn record_of(progress: Progress, number: Int) -> Record? {
  progress.records.first_where(record => record.ride == number)
}

spec fn is_helped_since(records: [Record], number: Int, try_number: Int) -> Bool {
  any record in records {
    record.ride == number and record.is_helped == true and record.try_number >= try_number
  }
}

// The record has an arrangement that the rules allow.
spec fn fits(record: Record, start: Ride) -> Bool {
  record.turns.size == 3
    and record.seats.size == start.animals.size
    and every id, saved in record.seats {
      (not start.animals[id].is_bolted or saved == start.animals[id].seat)
        and not (saved is some(seat) and start.broken.has(seat))
        and every other, taken in record.seats { other == id or saved is none or saved != taken }
    }
}

spec fn describes(record: Record, ride: Ride) -> Bool {
  record.turns.size == 3
    and record.seats.size == ride.animals.size
    and every id, animal in ride.animals { animal.seat == record.seats[id] }
    and every deck: Deck { has_turn(record, ride, deck) }
}

spec fn has_turn(record: Record, ride: Ride, deck: Deck) -> Bool {
  record.turns.get(Int(deck)) is some(turn) and ride.turn_of(deck) == turn.floor_mod(12)
}

proof fn resumes_as_described(progress: Progress, attempt: Attempt) {
  require progress.records.first_where(record => record.ride == attempt.number) is some(record)
    and describes(record, attempt.ride)
    and record.is_helped == attempt.is_helped
    and record.try_number == attempt.try_number
  claim if progress.resume(attempt.number) returns resumed { resumed == attempt }

  if progress.records.first_where(record => record.ride == attempt.number) is some(found)
      and progress.resume(attempt.number) returns resumed {
    prove fits(found, tour.puzzle(attempt.number).start)
    prove every id, animal in resumed.ride.animals { animal == attempt.ride.animals[id] }
  }
}

spec fn is_opened(progress: Progress, number: Int) -> Bool {
  any record in progress.records { record.ride == number }
}

spec fn is_offered(progress: Progress, number: Int) -> Bool {
  number >= 13
    and (is_opened(progress, number)
      or every earlier in 13..number { is_opened(progress, earlier) })
}
