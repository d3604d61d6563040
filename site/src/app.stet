import icons { Icon }
import widgets/tooltips
import ./carousel { Carousel }
import ./commands
import ./help { Help }
import ./tools { Tools }
import ./drags
import ./game
import ./gauges { Gauges }
import ./launch { Launch }
import ./picker { Picker }
import ./queue { Queue }

var is_choosing = false

view Page() {
  <main
    class="fair dark"
    on.pointerdown={drags.note_new_press()}
    on.keydown={commands.press(event)}
    on.touchmove={if drags.is_pressed { event.prevent_default() }}
  >
    <header class="sign">
      <h1><small>"Balance the"</small> " Sea Carousel"</h1>
      <p class="goal">"Seat every animal, and close both chains of arrows."</p>
      <nav aria-label="Game">
        <button aria-label="All rides" on.click={@is_choosing = true}>
          <Icon name={icons.ferris_wheel}/>
          <span class="label">"All rides"</span>
        </button>
        <button
          class="icon"
          aria-label="How to play"
          data-tip="How to play"
          on.click={commands.run(:help)}
        >
          <Icon name={icons.circle_question_mark}/>
        </button>
      </nav>
    </header>
    <section class="brief" aria-label="This ride">
      <p class="eyebrow">
        "Ride {game.number}"
        if game.progress.has_passed(game.number) { <span class="earned">" · Passed"</span> }
      </p>
      <h2>{game.puzzle.title}</h2>
      <p class="tip">{game.puzzle.tip}</p>
    </section>
    <Queue/>
    <div class="stage"><Carousel/></div>
    <Gauges/>
    <Launch/>
    <Tools/>
    <drags.Carried/>
    <tooltips.Tooltips/>
    if commands.shows_help { <Help on.close={commands.close_help()}/> }
    if @is_choosing { <Picker on.close={@is_choosing = false}/> }
  </main>
}
