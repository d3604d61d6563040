// The carousel, its animals, and the moves that a player can make.
import json { Json }
import ./exact { Hour, hour_after }

pub type Weight = Int where 1 <= it <= 9

// A deck's height is the leverage that its animals have on the pole.
pub table Deck | height: Int | title: Str {
  top          | 3           | "Top"
  middle       | 2           | "Middle"
  bottom       | 1           | "Bottom"
}

pub Deck is Json

// A mount is named by the hour that it faces before its deck has been turned.
pub data Seat { deck: Deck, mount: Hour }
pub Seat is Json

// An animal with no seat is waiting in the queue.
pub data Animal { weight: Weight, seat: Seat? = none, is_bolted: Bool = false }

pub type Move = seat(animal: Size, seat: Seat) | unseat(animal: Size) | turn(deck: Deck, steps: Int)

pub type Refusal = broken_mount | bolted_animal | no_such_animal

// An animal is known by its position in `animals`, which never changes.
pub type Ride {
  pub readonly broken: List<Seat>,
  pub readonly animals: List<Animal>,
  turns: [Hour; 3],
}
  // A broken mount never holds an animal.
  claim every animal in @animals {
    if animal.seat is some(seat) { not @broken.has(seat) }
  }
  // No mount holds two.
  claim every i, a in @animals {
    every j, b in @animals { i == j or a.seat is none or a.seat != b.seat }
  }

pub fn Ride.new(broken: [Seat]) -> Ride { Ride { broken, animals: [], turns: [0, 0, 0] } }

pub fn Ride.add_to_queue(edit self, weight: Weight) { @animals.push(Animal { weight }) }

pub fn Ride.bolt_on(edit self, weight: Weight, seat: Seat) {
  require not @broken.has(seat) and @rider(seat) is none

  @animals.push(Animal { weight, seat, is_bolted: true })
}

pub fn Ride.rider(self, seat: Seat) -> Size? {
  claim (result is none) == every animal in @animals { animal.seat != seat }
  claim if result is some(id) { id < @animals.size and @animals[id].seat == seat }

  @animals.find_where(animal => animal.seat == seat)
}

pub fn Ride.waiting_count(self) -> Int { @animals.count(animal => animal.seat is none) }

// How many hours clockwise the deck has been turned.
pub fn Ride.turn_of(self, deck: Deck) -> Hour { @turns[Int(deck)] }

pub fn Ride.hour_of(self, seat: Seat) -> Hour {
  // A deck's mounts face twelve different hours, in clockwise order, however it's turned.
  claim result == (seat.mount + @turn_of(seat.deck)) % 12

  hour_after(seat.mount, @turn_of(seat.deck))
}

pub fn Ride.seat_facing(self, deck: Deck, hour: Hour) -> Seat {
  claim result.deck == deck and @hour_of(result) == hour

  Seat { deck, mount: hour_after(hour, -@turn_of(deck)) }
}

pub fn Ride.play(edit self, move: Move) {
  claim succeeds == is_legal(old self, move)
  claim if succeeds { does_just(move, old self, self) }
  claim if fails { identical(self, old self) }
  claim if fails Refusal.broken_mount { move is :seat(_, seat) and @broken.has(seat) }

  // No move mends a mount, loses an animal, changes a weight or shifts an animal that's bolted on.
  claim is_rearrangement(old self, self)

  match move {
    :seat(animal, seat) => @seat(animal, seat)
    :unseat(animal) => @unseat(animal)
    :turn(deck, steps) => @turn(deck, steps)
  }
}

// The page's moves and previews come through here, so it has the claims too.
pub fn Ride.after(self, move: Move) -> Ride {
  claim succeeds == is_legal(self, move)
  claim if succeeds {
    does_just(move, self, result) and is_rearrangement(self, result)
  }

  claim if fails Refusal.broken_mount { move is :seat(_, seat) and @broken.has(seat) }

  var next = copy self
  next.play(move)
  next
}

// If the mount is taken, the two animals trade places.
fn Ride.seat(edit self, id: Size, seat: Seat) {
  @check_is_loose(id)
  if @broken.has(seat) { fail Refusal.broken_mount }
  if @rider(seat) is some(other) {
    @check_is_loose(other)
    @animals[other].seat = @animals[id].seat
  }

  @animals[id].seat = seat
}

fn Ride.unseat(edit self, id: Size) {
  @check_is_loose(id)
  @animals[id].seat = none
}

fn Ride.turn(edit self, deck: Deck, steps: Int) {
  @turns[Int(deck)] = hour_after(@turn_of(deck), steps)
}

fn Ride.check_is_loose(self, id: Size) {
  animal = @animals.get(id) else fail Refusal.no_such_animal
  if animal.is_bolted { fail Refusal.bolted_animal }
}

// The rest of this file says what the moves have to do, for the claims above.

pub spec fn is_legal(ride: Ride, move: Move) -> Bool {
  match move {
    :seat(id, seat) => is_loose(ride, id)
      and not ride.broken.has(seat)
      and every other in ride.animals { not (other.is_bolted and other.seat == seat) }
    :unseat(id) => is_loose(ride, id)
    :turn(_, _) => true
  }
}

spec fn is_loose(ride: Ride, id: Size) -> Bool {
  id < ride.animals.size and not ride.animals[id].is_bolted
}

// Every animal and every mount is where a legal move should leave it.
pub spec fn does_just(move: Move, before: Ride, after: Ride) -> Bool {
  after.animals.size == before.animals.size
    and every id, animal in after.animals { animal.seat == seat_after(before, move, id) }
    and every seat: Seat {
      after.hour_of(seat) == (before.hour_of(seat) + steps_for(seat.deck, move)).floor_mod(12)
    }
}

spec fn seat_after(before: Ride, move: Move, id: Int) -> Seat? {
  seat = before.animals.get(id)?.seat
  match move {
    :seat(moved, chosen) if id == moved => chosen
    :seat(moved, chosen) if seat == chosen => before.animals.get(moved)?.seat
    :unseat(moved) if id == moved => none
    else => seat
  }
}

spec fn steps_for(deck: Deck, move: Move) -> Int {
  if move is :turn(turned, steps) and turned == deck { steps } else { 0 }
}

// The two rides differ only in their decks' turns, and in where their loose animals are.
pub spec fn is_rearrangement(before: Ride, after: Ride) -> Bool {
  after.broken == before.broken
    and after.animals.size == before.animals.size
    and every id, animal in before.animals {
      after.animals[id].weight == animal.weight
        and after.animals[id].is_bolted == animal.is_bolted
        and (not animal.is_bolted or after.animals[id].seat == animal.seat)
    }
}
