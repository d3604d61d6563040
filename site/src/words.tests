import ./exact { toward }

test finding {
  :waiting(1) => "Not yet: 1 animal is still waiting to board."
  :pulls      => "Failed: the rocking cancels, but the ride pulls sideways."
}

test species {
  1 => :crab
  2 => :crab
  3 => :squid
  5 => :squid
  6 => :whale
  9 => :whale
}

fn reading(pull: Pull) -> Text { pull_reading(pull).text() }

test reading {
  Pull {}                    => "No pull"
  toward(0).times(3)         => "3.00 toward 12 o'clock"
  toward(7).plus(toward(9))  => "1.73 toward 8 o'clock"
  toward(11).plus(toward(0)) => "1.93 between 11 and 12 o'clock"
  toward(0).plus(toward(1))  => "1.93 between 12 and 1 o'clock"
}

test "the smallest miss is still a pull, is off the hour, and isn't a match" {
  miss = toward(1).plus(toward(11)).times(780).plus(toward(6).times(1351))
  east = toward(3).times(9)
  expect reading(miss) == "under 0.01 toward 6 o'clock"
  expect reading(east.plus(miss)) == "9.00 between 3 and 4 o'clock"
  expect reading(east.minus(miss)) == "9.00 between 2 and 3 o'clock"
  expect likeness(east, east.plus(miss)) == "Top and bottom differ by under 0.01"
  expect likeness(east, east) == "Top and bottom match"
}

test "the smallest gap still reads as a gap" {
  expect strength(toward(1).plus(toward(11)).times(780).plus(toward(6).times(1351))) == "under 0.01"
}
