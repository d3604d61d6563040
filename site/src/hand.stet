// What a press on a mount or on the queue does, and what it would do.
import ./game
import ./layout { Spot }
import ./ride { Ride, Seat }
import ./words

// The mount that the pointer or the keyboard's focus is on.
pub var aim: Spot? = none

// The ride as it would be if the animal were put down there.
pub live preview = with_held_seated() else game.ride
pub live is_previewing = @preview != game.ride

fn with_held_seated() -> Ride? {
  (animal, spot) = (try game.held, try @aim)
  game.ride.after(:seat(animal, game.ride.seat_facing(spot.deck, spot.hour))) catch _ {
    return none
  }
}

pub fn aim_at(spot: Spot?) { @aim = spot }

pub fn press_mount(seat: Seat) {
  rider = game.ride.rider(seat)
  if game.held is some(animal) {
    if rider == animal { game.let_go() } else { game.play(:seat(animal, seat)) }
  } else if rider is some(animal) {
    if game.ride.animals[animal].is_bolted {
      game.refuse(words.reason(:bolted_animal))
    } else {
      game.pick_up(animal)
    }
  } else if game.ride.broken.has(seat) {
    game.refuse(words.reason(:broken_mount))
  } else {
    game.refuse("Pick up an animal first, and then choose its mount.")
  }
}

// An animal keeps its place in the queue while it's aboard, and a press there calls it back.
pub fn press_queue(animal: Size) {
  if game.ride.animals[animal].seat is not none {
    game.play(:unseat(animal))
  } else if game.held == animal {
    game.let_go()
  } else {
    game.pick_up(animal)
  }
}
