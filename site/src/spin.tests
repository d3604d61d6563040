import ./exact { toward }

test "a pull drags the ride, rocking tips it, and a balanced ride does neither" {
  // Halfway through, the ride has gone round once.
  pulling = pose(Balance { pull: toward(3) }, 3.0)
  expect pulling.hours == 12.0 and pulling.shift.x > 5.0 and pulling.tilt == 0.0
  rocking = pose(Balance { rock: toward(9) }, 3.0)
  expect rocking.tilt < -1.0 and rocking.shift.length() == 0.0
  expect pose(Balance {}, 3.0) == Pose { hours: 12.0 }
}

test "a pull at the back comes round to the right" {
  expect swing(toward(0), 3.0).x > 0.3 and swing(toward(0), 3.0).y.abs() < 1e-9
}

test "the ride stops where it began" {
  expect pose(Balance { pull: toward(1), rock: toward(2) }, seconds) == Pose { hours: 24.0 }
}
