// Starting the ride, and what the inspector makes of it.
import icons { Icon }
import ./balance { inspect }
import ./commands
import ./game
import ./star { Star }
import ./tour { RideNumber }
import ./words

pub view Launch() {
  <section class="launch" aria-label="Inspection">
    <p role="status" class="verdict" class.passed={game.has_passed}>
      if game.verdict is some(verdict) { {words.finding(verdict)} }
    </p>
    <button
      class="start"
      class.ready={inspect(game.ride) == :passes and not game.has_passed}
      on.click={game.start()}
    >
      <Icon name={icons.play}/>
      "Start the ride"
    </button>
  </section>
}

// The ticket is about to go, so the focus moves to the new ride's title, and brings it into view.
fn go_on(next: RideNumber) {
  commands.run(:open(next))
  Window.focus("ride-title")
}

pub view Ticket() {
  <div class="ticket">
    <p>
      <small>"Passed: " <Star is_gold={not game.is_helped}/></small>
      <strong>"Smooth sailing!"</strong>
    </p>
    if game.next_number is some(next) {
      <button on.click={go_on(next)}>
        "Next ride" <Icon name={icons.arrow_right}/>
      </button>
    }
  </div>
}
