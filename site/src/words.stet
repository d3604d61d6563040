// What the page calls things.
import ./ride { Animal, Ride, Seat, Weight }

pub type Species = crab | squid | whale

pub table species(weight: Weight) -> Species {
  1..=2 => :crab
  3..=5 => :squid
  else  => :whale
}

pub fn animal_name(animal: Animal) -> Text { "{species(animal.weight).name} {animal.weight}" }

pub fn place_name(ride: Ride, seat: Seat) -> Text {
  hour = ride.hour_of(seat)
  "{seat.deck.title} deck, {if hour == 0 { 12 } else { hour }} o’clock"
}

pub fn mount_label(ride: Ride, seat: Seat) -> Text {
  "{place_name(ride, seat)}: {mount_contents(ride, seat)}"
}

fn mount_contents(ride: Ride, seat: Seat) -> Text {
  if ride.broken.has(seat) { return "broken" }
  animal = ride.animals[ride.rider(seat) else return "empty"]
  if animal.is_bolted { "{animal_name(animal)}, bolted on" } else { animal_name(animal) }
}
