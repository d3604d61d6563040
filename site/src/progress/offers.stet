// Which mystery rides the player is offered.
part of progress

// The mystery rides that have been opened, and the first that hasn't.
pub fn Progress.mysteries(self) -> List<RideNumber> {
  claim every number: RideNumber { result.has(number) == is_offered(self, number) }

  var numbers = List<RideNumber>(), has_new = false
  for number in tour.rides.size + 1..=tour.last_ride {
    invariant has_new == any earlier in 13..number { not is_opened(self, earlier) }
    invariant every each: RideNumber {
      numbers.has(each) == (each < number and is_offered(self, each))
    }

    is_new = not @records.any(record => record.ride == number)
    if not (is_new and has_new) { numbers.push(number) }
    has_new = has_new or is_new
  }

  numbers
}

spec fn is_opened(progress: Progress, number: Int) -> Bool {
  any record in progress.records { record.ride == number }
}

spec fn is_offered(progress: Progress, number: Int) -> Bool {
  number >= 13
    and (is_opened(progress, number)
      or every earlier in 13..number { is_opened(progress, earlier) })
}
