import math { tau }

fn ride_with(loads: [Load]) -> Ride {
  var ride = Ride([])
  for load in loads {
    seat = load.seat()
    if ride.rider(seat) is none { ride.bolt_on(load.weight, seat) }
  }

  ride
}

fn load(weight: Weight, deck: Deck, hour: Hour) -> Load { Load { weight, deck, hour } }

test "opposite twins pass on one deck, and rock the pole on two" {
  expect inspect(ride_with([load(5, :top, 1), load(5, :top, 7)])) == :passes
  expect inspect(ride_with([load(5, :top, 1), load(5, :middle, 7)])) == :rocks
}

test "a ride can pull without rocking" {
  expect inspect(ride_with([load(1, :top, 0), load(3, :bottom, 6)])) == :pulls
}

test "a double weight in the middle balances one above and one below" {
  var ride = ride_with([load(3, :top, 2), load(6, :middle, 8), load(3, :bottom, 2)])
  expect inspect(ride) == :passes
  ride.play(:turn(:middle, 1))
  expect inspect(ride) == :pulls_and_rocks
}

test "7 against 4√3 is close, and doesn't pass" {
  ride = ride_with([load(4, :bottom, 1), load(4, :bottom, 11), load(7, :bottom, 6)])
  expect balance_of(ride).pull.length().to_fixed(2) == "0.07"
  expect inspect(ride) == :pulls_and_rocks
}

test "a balanced ride doesn't pass while an animal is waiting" {
  var ride = ride_with([load(5, :top, 1), load(5, :top, 7)])
  ride.add_to_queue(1)
  expect inspect(ride) == :waiting(1)
}

test "a deck's pull counts its own animals once each, and turns with it" {
  var ride = ride_with([load(7, :top, 2), load(5, :top, 8), load(4, :bottom, 1)])
  ride.add_to_queue(9)
  ride.play(:turn(:top, 3))
  expect Deck.all.map(deck => deck_pull(ride, deck))
    == [toward(5).times(2), Pull {}, toward(1).times(4)]
}

test "the exact sums agree with trigonometry" (loads: List<Load>, deck: Deck, steps: Hour) {
  var ride = ride_with(loads)
  ride.play(:turn(deck, steps))
  var pull = (0.0, 0.0), rock = (0.0, 0.0)
  for animal in ride.animals {
    seat = animal.seat else continue
    angle = tau * F64(seat.mount + (if seat.deck == deck { steps } else { 0 })) / 12.0
    (east, north) = (F64(animal.weight) * angle.sin(), F64(animal.weight) * angle.cos())
    height = F64(3 - Int(seat.deck))
    pull = (pull.0 + east, pull.1 + north)
    rock = (rock.0 + height * east, rock.1 + height * north)
  }

  expect is_near(balance_of(ride).pull, pull) and is_near(balance_of(ride).rock, rock)
}

fn is_near(pull: Pull, point: (F64, F64)) -> Bool {
  (pull.east.approximate() - point.0).hypot(pull.north.approximate() - point.1) < 1e-9
}
