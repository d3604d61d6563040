import ./carousel { Carousel }
import ./game
import ./gauges { Gauges }
import ./launch { Launch }
import ./queue { Queue }

view Page() {
  <main class="fair dark">
    <header class="sign">
      <h1><small>"Balance the"</small> " Sea Carousel"</h1>
    </header>
    <section class="brief" aria-label="This ride">
      <p class="eyebrow">"Ride {game.number}"</p>
      <h2>{game.puzzle.title}</h2>
      <p class="tip">{game.puzzle.tip}</p>
    </section>
    <Queue/>
    <div class="stage"><Carousel/></div>
    <Gauges/>
    <Launch/>
  </main>
}
