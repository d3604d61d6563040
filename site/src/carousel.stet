// The carousel's picture.
import ./decks { Riders, Ring }
import ./game
import ./layout { height, width }
import ./mounts { Mounts }
import ./ride { Deck }
import ./scenery { Canopy, Jetty, Pole, Seascape }

pub view Carousel() {
  <svg id="carousel" viewBox="{-width / 2.0} 0 {width} {height}" role="group" aria-label="Carousel">
    <g aria-hidden="true">
      <Seascape/>
      <Jetty/>
      <g class="machine">
        <Pole/>
        <Canopy hour={0.0}/>
        for deck in Deck.all.reversed() {
          <Ring ride={game.ride} deck={deck} turn={F64(game.ride.turn_of(deck))}/>
          <Riders ride={game.ride} deck={deck} turn={F64(game.ride.turn_of(deck))}/>
        }
      </g>
    </g>
    <Mounts/>
  </svg>
}
