import ./carousel { Carousel }
import ./drags
import ./game
import ./gauges { Gauges }
import ./launch { Launch }
import ./queue { Queue }

view Page() {
  <main
    class="fair dark"
    on.pointerdown={drags.note_new_press()}
    on.keydown.escape={drags.cancel()}
    on.touchmove={if drags.is_pressed { event.prevent_default() }}
  >
    <header class="sign">
      <h1><small>"Balance the"</small> " Sea Carousel"</h1>
    </header>
    <section class="brief" aria-label="This ride">
      <p class="eyebrow">"Ride {game.number}"</p>
      <h2>{game.puzzle.title}</h2>
      <p class="tip">{game.puzzle.tip}</p>
    </section>
    <Queue/>
    <div class="stage"><Carousel/></div>
    <Gauges/>
    <Launch/>
    <drags.Carried/>
  </main>
}
