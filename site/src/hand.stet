// The animal that the player has picked up, and what a press on a mount does with it.
import ./game
import ./layout { Spot }
import ./ride { Ride, Seat }
import ./words

pub var held: Size? = none

// The mount that the pointer or the keyboard's focus is on.
pub var aim: Spot? = none

// The ride as it would be if the animal were put down there.
pub live preview = with_held_seated() else game.ride
pub live is_previewing = @preview != game.ride

fn with_held_seated() -> Ride? {
  (animal, spot) = (try @held, try @aim)
  var ride = game.ride
  ride.play(:seat(animal, ride.seat_facing(spot.deck, spot.hour))) catch _ { return none }
  ride
}

pub fn aim_at(spot: Spot?) { @aim = spot }

pub fn pick_up(animal: Size) {
  @held = animal
  game.say("Choose a mount for {words.animal_name(game.ride.animals[animal])}.")
}

pub fn let_go() {
  animal = @held else return
  @held = none
  game.say("You let go of {words.animal_name(game.ride.animals[animal])}.")
}

pub fn press_mount(seat: Seat) {
  rider = game.ride.rider(seat)
  if @held is some(animal) {
    if rider == animal { let_go() } else if game.play(:seat(animal, seat)) { @held = none }
  } else if rider is some(animal) {
    if game.ride.animals[animal].is_bolted {
      game.refuse(words.reason(:bolted_animal))
    } else {
      pick_up(animal)
    }
  } else if game.ride.broken.has(seat) {
    game.refuse(words.reason(:broken_mount))
  } else {
    game.refuse("Pick up an animal first, and then choose its mount.")
  }
}

// An animal keeps its place in the queue while it's aboard, and a press there calls it back.
pub fn press_queue(animal: Size) {
  if game.ride.animals[animal].seat is not none {
    send_back(animal)
  } else if @held == animal {
    let_go()
  } else {
    pick_up(animal)
  }
}

pub fn send_back(animal: Size) {
  if game.play(:unseat(animal)) { @held = none }
}
