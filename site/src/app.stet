import icons { Icon }
import ./carousel { Carousel }
import ./drags
import ./game
import ./gauges { Gauges }
import ./launch { Launch }
import ./picker { Picker }
import ./queue { Queue }

var is_choosing = false

view Page() {
  <main
    class="fair dark"
    on.pointerdown={drags.note_new_press()}
    on.keydown.escape={drags.cancel()}
    on.touchmove={if drags.is_pressed { event.prevent_default() }}
  >
    <header class="sign">
      <h1><small>"Balance the"</small> " Sea Carousel"</h1>
      <nav aria-label="Game">
        <button aria-label="All rides" on.click={@is_choosing = true}>
          <Icon name={icons.ferris_wheel}/>
          <span class="wide-only">"All rides"</span>
        </button>
      </nav>
    </header>
    <section class="brief" aria-label="This ride">
      <p class="eyebrow">
        "Ride {game.number}"
        if game.progress.has_passed(game.number) { <span class="earned">" · Passed"</span> }
      </p>
      <h2>{game.puzzle.title}</h2>
      <p class="tip">{game.puzzle.tip}</p>
    </section>
    <Queue/>
    <div class="stage"><Carousel/></div>
    <Gauges/>
    <Launch/>
    <drags.Carried/>
    if @is_choosing { <Picker on.close={@is_choosing = false}/> }
  </main>
}
