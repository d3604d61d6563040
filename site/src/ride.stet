// The carousel, its animals, and the moves that a player can make.
import json { Json }
import ./exact { Hour, hour_after }

pub type Weight = Int where 1 <= it <= 9

// A deck's height is the leverage that its animals have on the pole.
pub table Deck | height: Int | title: Str {
  top          | 3           | "Top"
  middle       | 2           | "Middle"
  bottom       | 1           | "Bottom"
}

pub Deck is Json

// A mount is named by the hour that it faces before its deck has been turned.
pub data Seat { deck: Deck, mount: Hour }
pub Seat is Json

// An animal with no seat is waiting in the queue.
pub data Animal { weight: Weight, seat: Seat? = none, is_bolted: Bool = false }

pub type Move = seat(animal: Size, seat: Seat) | unseat(animal: Size) | turn(deck: Deck, steps: Int)

pub type Refusal = broken_mount | bolted_animal | no_such_animal

// An animal is known by its position in `animals`, which never changes.
pub type Ride {
  pub readonly broken: List<Seat>,
  pub readonly animals: List<Animal>,
  turns: [Hour; 3],
}
  // A broken mount never holds an animal.
  claim every animal in @animals {
    if animal.seat is some(seat) { not @broken.has(seat) }
  }
  // No mount holds two.
  claim every i, a in @animals {
    every j, b in @animals { i == j or a.seat is none or a.seat != b.seat }
  }

pub fn Ride.new(broken: [Seat]) -> Ride { Ride { broken, animals: [], turns: [0, 0, 0] } }

pub fn Ride.add_to_queue(edit self, weight: Weight) { @animals.push(Animal { weight }) }

pub fn Ride.bolt_on(edit self, weight: Weight, seat: Seat) {
  require not @broken.has(seat) and @rider(seat) is none

  @animals.push(Animal { weight, seat, is_bolted: true })
}

pub fn Ride.rider(self, seat: Seat) -> Size? { @animals.find_where(animal => animal.seat == seat) }

pub fn Ride.waiting_count(self) -> Int { @animals.count(animal => animal.seat is none) }

// How many hours clockwise the deck has been turned.
pub fn Ride.turn_of(self, deck: Deck) -> Hour { @turns[Int(deck)] }

pub fn Ride.hour_of(self, seat: Seat) -> Hour { hour_after(seat.mount, @turn_of(seat.deck)) }

pub fn Ride.seat_facing(self, deck: Deck, hour: Hour) -> Seat {
  claim result.deck == deck and @hour_of(result) == hour

  Seat { deck, mount: hour_after(hour, -@turn_of(deck)) }
}

pub fn Ride.play(edit self, move: Move) {
  // No move mends a mount, loses an animal, changes a weight or shifts an animal that's bolted on.
  claim @broken == old @broken and @animals.size == old @animals.size
  claim every id, before in old @animals {
    @animals[id].weight == before.weight and @animals[id].is_bolted == before.is_bolted
  }

  claim every id, before in old @animals {
    if before.is_bolted { @animals[id] == before }
  }

  claim if fails { identical(self, old self) }

  match move {
    :seat(animal, seat) => @seat(animal, seat)
    :unseat(animal) => @unseat(animal)
    :turn(deck, steps) => @turn(deck, steps)
  }
}

pub fn Ride.after(self, move: Move) -> Ride {
  var next = self
  next.play(move)
  next
}

// If the mount is taken, the two animals trade places.
fn Ride.seat(edit self, id: Size, seat: Seat) {
  spec is_free = not old @broken.has(seat)
    and every other in old @animals { not (other.is_bolted and other.seat == seat) }
  claim succeeds == (id < old @animals.size and not (old @animals)[id].is_bolted and is_free)
  claim if succeeds { @animals[id].seat == seat and @turns == old @turns }
  claim if succeeds {
    every other, before in old @animals {
      if other != id {
        @animals[other].seat
          == if before.seat == seat { (old @animals)[id].seat } else { before.seat }
      }
    }
  }

  @check_is_loose(id)
  if @broken.has(seat) { fail Refusal.broken_mount }
  if @rider(seat) is some(other) {
    @check_is_loose(other)
    @animals[other].seat = @animals[id].seat
  }

  @animals[id].seat = seat
}

fn Ride.unseat(edit self, id: Size) {
  @check_is_loose(id)
  @animals[id].seat = none
}

fn Ride.turn(edit self, deck: Deck, steps: Int) {
  // The whole deck turns as a unit, and the others stay still.
  claim @animals == old @animals
  claim every seat: Seat {
    @hour_of(seat)
      == hour_after((old self).hour_of(seat), if seat.deck == deck { steps } else { 0 })
  }

  @turns[Int(deck)] = hour_after(@turn_of(deck), steps)
}

fn Ride.check_is_loose(self, id: Size) {
  animal = @animals.get(id) else fail Refusal.no_such_animal
  if animal.is_bolted { fail Refusal.bolted_animal }
}
