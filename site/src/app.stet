// The page: a puzzle about balancing a carousel.
import widgets/tooltips
import ./attempt { Attempt }
import ./carousel { Carousel }
import ./commands
import ./drags
import ./game
import ./gauges { Gauges }
import ./help { Help }
import ./keys
import ./launch { Launch }
import ./organ
import ./picker { Picker }
import ./progress { Progress }
import ./queue { Queue }
import ./saves
import ./sign { Brief, Sign }
import ./tools { Tools }

// Saving never takes a pass away, or turns a gold star silver. Each copy that's written has all
// that the same step has read.
claim before saves.write_game(game) {
  any saves.read returned stored {
    saves.keeps_passes(stored, game) and saves.keeps_golds(stored, game)
  }
}

claim before saves.write_spare(spare) {
  any saves.read returned stored {
    saves.keeps_passes(stored, spare.game) and saves.keeps_golds(stored, spare.game)
  }
}

claim before saves.write_marks(marks) {
  any saves.read returned stored { saves.marks_keep_golds(stored, marks) }
}

claim never uses Storage.set except [
  saves.write_game,
  saves.write_count,
  saves.write_spare,
  saves.write_marks,
  organ.toggle,
]

// Every step is taken on the newest saved game. One that doesn't catch up can't save, and a move
// can be made only by `play`, which catches up before it looks at the ride.
claim before saves.add(_) { game.catch_up called }
claim never uses Attempt.after except [game.play, Progress.resume]

// Only starting the ride can earn a pass. To have balanced it isn't enough.
claim never uses Progress.remember_start except [game.start]

// Only Reset begins an unhelped try. Any other comes from the saved game.
claim never uses Attempt.new except [game.reset, Progress.resume]

// A drag has hold of a part of this ride, so another opens only by a command, which ends the drag.
claim never uses game.open except [commands.run]

var is_choosing = false

// What a crash took comes back a moment after the page opens, and it may end on another ride.
task return_to_last_ride {
  run while saves.is_recovering

  commands.run(:open(game.progress.last_ride))
}

view Page() {
  <main
    class="fair dark"
    on.pointerdown={drags.note_new_press()}
    on.keydown={keys.press(event)}
    on.touchmove={if drags.holds_page { event.prevent_default() }}
  >
    <Sign on.choose={@is_choosing = true} on.help={commands.run(:help)}/>
    <Brief/>
    <Queue/>
    <div class="stage"><Carousel/></div>
    <Gauges/>
    <Launch/>
    <Tools/>
    <drags.Carried/>
    <tooltips.Tooltips popup_class="tooltip"/>
    if commands.shows_help { <Help on.close={commands.close_help()}/> }
    if @is_choosing { <Picker on.close={@is_choosing = false}/> }
  </main>
}
