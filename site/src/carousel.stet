// The carousel's picture, and the buttons that turn its decks.
import icons { Icon }
import ./decks { Riders, Ring }
import ./game
import ./launch { Ticket }
import ./layout { height, hub, translation, width }
import ./motion
import ./mounts { Mounts }
import ./ride { Deck }
import ./scenery { Canopy, Fireworks, Jetty, Pole, Seascape }

pub view Carousel() {
  <div class="carousel" class.spinning={game.is_spinning} class.lit={game.has_passed}>
    <svg
      id="picture"
      viewBox="{-width / 2.0} 0 {width} {height}"
      role="group"
      aria-label="Carousel"
    >
      <g aria-hidden="true">
        <Seascape/>
        if game.has_passed { <Fireworks/> }
        <Jetty/>
        <Machine/>
      </g>
      <Mounts/>

      // The mounts aren't under their buttons while the ride spins, so a press only stops it.
      if game.is_spinning {
        <rect
          class="brake"
          role="presentation"
          x={-width / 2.0}
          width={width}
          height={height}
          on.click={game.stop_spinning()}
        />
      }
    </svg>
    for deck in Deck.all {
      <TurnButton deck={deck} is_clockwise={true}/>
      <TurnButton deck={deck} is_clockwise={false}/>
    }
    if game.has_passed { <Ticket/> }
  </div>
}

view Machine() {
  live pose = motion.pose
  live turns = motion.turns.map(turn => turn + @pose.hours)

  <g class="machine" transform="{translation(@pose.shift)} rotate({@pose.tilt.to_fixed(2)} 0 800)">
    <Pole/>
    <Canopy hour={@pose.hours}/>
    for deck in Deck.all.reversed() {
      <Ring ride={game.ride} deck={deck} turn={@turns[Int(deck)]}/>
    }

    // An animal at the back of a deck reaches up past the front of the one above.
    for deck in Deck.all {
      <Riders ride={game.ride} deck={deck} turn={@turns[Int(deck)]} held={game.held}/>
    }
  </g>
}

// A clockwise turn takes the front of a deck to the left, so that's the side that its button is on.
view TurnButton(deck: Deck, is_clockwise: Bool) {
  <button
    class="plain turn {deck.name}"
    class.clockwise={is_clockwise}
    style.top="{100.0 * hub(deck).y / height}%"
    aria-label="Turn the {deck.name} deck {if is_clockwise { "clockwise" } else { "counterclockwise" }}"
    on.click={game.play(:turn(deck, if is_clockwise { 1 } else { -1 }))}
  >
    <Icon name={if is_clockwise { icons.rotate_cw } else { icons.rotate_ccw }}/>
  </button>
}
