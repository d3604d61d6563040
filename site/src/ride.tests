const broken_seat = Seat { deck: :top, mount: 2 }
const bolted_seat = Seat { deck: :middle, mount: 0 }
const left = Seat { deck: :bottom, mount: 9 }
const right = Seat { deck: :bottom, mount: 3 }

// Animals 0 and 1 are waiting, and animal 2 is bolted on.
fn small_ride() -> Ride {
  var ride = Ride([broken_seat])
  ride.add_to_queue(1)
  ride.add_to_queue(4)
  ride.bolt_on(7, bolted_seat)
  ride
}

test "an animal boards, and goes back to the queue" {
  var ride = small_ride()
  ride.play(:seat(1, left))
  expect ride.rider(left) == 1 and ride.waiting_count() == 1
  ride.play(:unseat(1))
  expect ride == small_ride()
}

test "two animals trade places, even if one of those is in the queue" {
  var ride = small_ride()
  ride.play(:seat(0, left))
  ride.play(:seat(1, left))
  expect ride.animals[0].seat is none and ride.rider(left) == 1
  ride.play(:seat(0, right))
  ride.play(:seat(0, left))
  expect ride.rider(left) == 0 and ride.rider(right) == 1
}

test "a refusal gives its reason" {
  var ride = small_ride()
  expect ride.play(:seat(0, broken_seat)) fails Refusal.broken_mount
  expect ride.play(:seat(0, bolted_seat)) fails Refusal.bolted_animal
  expect ride.play(:seat(2, left)) fails Refusal.bolted_animal
  expect ride.play(:unseat(2)) fails Refusal.bolted_animal
  expect ride.play(:unseat(3)) fails Refusal.no_such_animal
  expect ride == small_ride()
}

test "a broken mount turns with its deck" {
  var ride = small_ride()
  ride.play(:turn(:top, -3))
  expect ride.hour_of(broken_seat) == 11 and ride.hour_of(bolted_seat) == 0
  expect ride.play(:seat(0, ride.seat_facing(:top, 11))) fails Refusal.broken_mount
  expect ride.play(:seat(0, ride.seat_facing(:top, 2))) succeeds
}

test "calling an animal back leaves the turns and the other riders alone" {
  var ride = small_ride()
  for deck in Deck.all { ride.play(:turn(deck, 1 + Int(deck))) }
  ride.play(:seat(0, left))
  before = ride
  ride.play(:seat(1, right))
  expect ride.after(:unseat(1)) == before
}
