import math { tau }

test "each hour points where a clock's hand would" {
  for hour in 0..12 {
    angle = tau * F64(hour) / 12.0
    expect (toward(hour).east.approximate() - angle.sin()).abs() < 1e-12
    expect (toward(hour).north.approximate() - angle.cos()).abs() < 1e-12
  }
}

test hour_after {
  11, 1  => 0
  0, -1  => 11
  3, 30  => 9
  3, -30 => 9
}

test "opposite pulls cancel, and so do three at equal angles" (hour: Hour) {
  expect toward(hour).plus(toward(hour_after(hour, 6))).is_zero()
  expect toward(hour).plus(toward(hour_after(hour, 4))).plus(toward(hour_after(hour, 8))).is_zero()
}

test "a near miss isn't zero, however near it is" {
  // 780√3 is 1350.9996.
  miss = toward(1).plus(toward(11)).times(780).plus(toward(6).times(1351))
  expect miss.length() < 0.001 and not miss.is_zero()
}

test "a pull's bearing is where its angle says" (loads: List<(Hour, Hour)>) {
  var pull = Pull {}
  for (hour, weight) in loads {
    pull = pull.plus(toward(hour).times(weight))
    hours = pull.east.approximate().atan2(pull.north.approximate()) * 12.0 / tau
    before = hour_after(0, (hours + 1e-9).floor().to_int() else panic("an angle is finite"))
    expect pull.bearing()
      == if pull.length() < 1e-9 {
        Bearing.nowhere
      } else if (hours - hours.round()).abs() < 1e-9 {
        :at(before)
      } else {
        :past(before)
      }
  }
}
