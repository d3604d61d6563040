// What a press on a mount or on the queue does, and what it would do.
import ./game
import ./layout { Spot, shorter_way }
import ./ride { Deck, Move, Ride, Seat }
import ./words

// The mount that the pointer or the keyboard's focus is on.
pub var aim: Spot? = none

// A deck that's being dragged, and how far it has been taken clockwise.
pub data Twist { deck: Deck, hours: F64 }
pub var twist: Twist? = none

// The ride as it would be if the animal were put down, or the deck let go.
pub live preview = after_pending_move() else game.ride
pub live is_previewing = @preview != game.ride

fn after_pending_move() -> Ride? {
  game.ride.after(try pending_move()) catch _ { return none }
}

fn pending_move() -> Move? {
  if @twist is some(twist) { return :turn(twist.deck, twist.steps()) }
  spot = try @aim
  :seat(try game.held, game.ride.seat_facing(spot.deck, spot.hour))
}

pub fn aim_at(spot: Spot?) { @aim = spot }
pub fn set_twist(next: Twist?) { @twist = next }

pub fn twist_of(deck: Deck) -> F64 {
  if @twist is some(twist) and twist.deck == deck { twist.hours } else { 0.0 }
}

pub fn Twist.steps(self) -> Int { shorter_way(0.0, @hours).round().to_int_clamped(-6, 6) }

pub fn press_mount(seat: Seat) {
  rider = game.ride.rider(seat)
  if game.held is some(animal) {
    if rider == animal { game.let_go() } else { game.play(:seat(animal, seat)) }
  } else if rider is some(animal) {
    if game.ride.animals[animal].is_bolted {
      game.refuse(words.reason(:bolted_animal))
    } else {
      game.pick_up(animal)
    }
  } else if game.ride.broken.has(seat) {
    game.refuse(words.reason(:broken_mount))
  } else {
    game.refuse("Pick up an animal first, and then choose its mount.")
  }
}

// An animal keeps its place in the queue while it's aboard, and a press there calls it back.
pub fn press_queue(animal: Size) {
  if game.ride.animals[animal].seat is not none {
    game.play(:unseat(animal))
  } else if game.held == animal {
    game.let_go()
  } else {
    game.pick_up(animal)
  }
}
