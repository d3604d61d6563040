// What the page calls things.
import ./balance { Verdict }
import ./exact { Hour, Pull }
import ./hint { Clue }
import ./ride { Animal, Move, Refusal, Ride, Seat, Weight }

pub type Species = crab | squid | whale

pub table species(weight: Weight) -> Species {
  1..=2 => :crab
  3..=5 => :squid
  else  => :whale
}

pub fn animal_name(animal: Animal) -> Text { "{species(animal.weight).name} {animal.weight}" }

fn on_clock(hour: Hour) -> Int {
  if hour == 0 { 12 } else { hour }
}

fn clock_time(ride: Ride, seat: Seat) -> Text { "{on_clock(ride.hour_of(seat))} o’clock" }

// The size of a deck's pull, or of a chain's gap. One that isn't zero never reads as 0.00.
pub fn strength(pull: Pull) -> Text {
  if pull.length() < 0.01 { "under 0.01" } else { pull.length().to_fixed(2) }
}

// Some words about a pull. Its direction is apart from the rest, so it can be kept on one line.
pub data Phrase { before: Text, direction: Text? = none, after: Text = "" }

pub fn Phrase.text(self) -> Text { "{@before}{@direction else ""}{@after}" }

pub fn pull_reading(pull: Pull) -> Phrase {
  way = direction(pull) else return Phrase { before: "No pull" }
  Phrase { before: "{strength(pull)} ", direction: way }
}

fn direction(pull: Pull) -> Text? {
  match pull.bearing() {
    :nowhere => none
    :at(hour) => "toward {on_clock(hour)} o'clock"
    :past(hour) => "between {on_clock(hour)} and {hour + 1} o'clock"
  }
}

pub fn likeness(top: Pull, bottom: Pull) -> Text {
  difference = top.minus(bottom)
  if difference.is_zero() { return "Top and bottom match" }
  "Top and bottom differ by {strength(difference)}"
}

pub fn mount_label(ride: Ride, seat: Seat) -> Text {
  "{seat.deck.title} deck, {clock_time(ride, seat)}: {mount_contents(ride, seat)}"
}

fn mount_contents(ride: Ride, seat: Seat) -> Text {
  if ride.broken.has(seat) { return "broken" }
  animal = ride.animals[ride.rider(seat) else return "empty"]
  if animal.is_bolted { "{animal_name(animal)}, bolted on" } else { animal_name(animal) }
}

pub table reason(refusal: Refusal) -> Str {
  :broken_mount   => "That mount is broken. Choose another, or turn the deck."
  :bolted_animal  => "That animal is bolted on. It only moves when its deck turns."
  :no_such_animal => "That animal isn’t on this ride."
}

// What a legal move does to `ride`.
pub fn report(ride: Ride, move: Move) -> Text {
  match move {
    :seat(id, seat) => {
      name = animal_name(ride.animals[id])
      "Seated {name} on the {seat.deck.name} deck at {clock_time(ride, seat)}."
    }
    :unseat(id) => "Sent {animal_name(ride.animals[id])} back to the queue."
    :turn(deck, steps) => {
      way = if steps > 0 { "clockwise" } else { "counterclockwise" }
      "Turned the {deck.name} deck {steps.abs().with_noun("step", "steps")} {way}."
    }
  }
}

pub fn clue(given: Clue) -> Text {
  what = if given.animal is some(animal) { "{animal_name(animal)} on" } else { "turning" }
  "Clue: try {what} the {given.deck.name} deck. {aim(given.aim).text()}"
}

pub fn aim(pull: Pull) -> Phrase {
  reading = pull_reading(pull)
  Phrase { ..reading, before: "Aim for {reading.before.lower_ascii()}", after: "." }
}

pub table next_step(verdict: Verdict) -> Str {
  :waiting(_) => "Drag an animal to a mount, or press one and then the other."
  :passes     => "Everyone is seated, and both chains are closed."
  else        => "Drag a deck round, or use the arrows beside it."
}

pub fn finding(verdict: Verdict) -> Text {
  match verdict {
    :waiting(count) =>
      "Not yet: {count.with_noun("animal is", "animals are")} still waiting to board."
    :pulls_and_rocks => "Failed: the ride pulls sideways, and it rocks."
    :pulls => "Failed: the rocking cancels, but the ride pulls sideways."
    :rocks => "Failed: the pulls cancel, but the pole rocks."
    :passes => "Passed: no sideways pull, and no rocking."
  }
}
