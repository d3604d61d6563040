// The carousel's picture, and the buttons that turn its decks.
import icons { Icon }
import ./decks { Riders, Ring }
import ./game
import ./layout { height, hub, width }
import ./motion
import ./mounts { Mounts }
import ./ride { Deck }
import ./scenery { Canopy, Jetty, Pole, Seascape }

pub view Carousel() {
  <div class="carousel">
    <svg
      id="picture"
      viewBox="{-width / 2.0} 0 {width} {height}"
      role="group"
      aria-label="Carousel"
    >
      <g aria-hidden="true">
        <Seascape/>
        <Jetty/>
        <Machine/>
      </g>
      <Mounts/>
    </svg>
    for deck in Deck.all {
      <TurnButton deck={deck} is_clockwise={true}/>
      <TurnButton deck={deck} is_clockwise={false}/>
    }
  </div>
}

view Machine() {
  <g class="machine">
    <Pole/>
    <Canopy hour={0.0}/>
    for deck in Deck.all.reversed() {
      <Ring ride={game.ride} deck={deck} turn={motion.turns[Int(deck)]}/>
      <Riders ride={game.ride} deck={deck} turn={motion.turns[Int(deck)]}/>
    }
  </g>
}

// A clockwise turn takes the front of a deck to the left, so that's the side that its button is on.
view TurnButton(deck: Deck, is_clockwise: Bool) {
  <button
    class="plain turn {deck.name}"
    class.clockwise={is_clockwise}
    style.top="{100.0 * hub(deck).y / height}%"
    aria-label="Turn the {deck.name} deck {if is_clockwise { "clockwise" } else { "counterclockwise" }}"
    on.click={game.play(:turn(deck, if is_clockwise { 1 } else { -1 }))}
  >
    <Icon name={if is_clockwise { icons.rotate_cw } else { icons.rotate_ccw }}/>
  </button>
}
