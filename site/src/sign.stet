// The page's title with its buttons, and the words that introduce a ride.
import icons { Icon }
import ./game
import ./gauges { PullsSwitch }
import ./organ

pub view Sign(on.choose, on.help) {
  live sound_label = if organ.is_on { "Turn the sound off" } else { "Turn the sound on" }

  <header class="sign">
    <h1><small>"Balance the"</small> " Sea Carousel"</h1>
    <p class="goal">"Seat every animal, and close both chains of arrows."</p>
    <nav aria-label="Game">
      <PullsSwitch/>
      <button aria-label="All rides" on.click={on.choose()}>
        <Icon name={icons.ferris_wheel}/>
        <span class="label">"All rides"</span>
      </button>
      <button class="icon" aria-label="How to play" data-tip="How to play" on.click={on.help()}>
        <Icon name={icons.circle_question_mark}/>
      </button>
      <button
        class="icon"
        aria-label={@sound_label}
        data-tip={@sound_label}
        on.click={organ.toggle()}
      >
        <Icon name={if organ.is_on { icons.volume_2 } else { icons.volume_x }}/>
      </button>
    </nav>
  </header>
}

pub view Brief() {
  <section class="brief" aria-label="This ride">
    <p class="eyebrow">
      "Ride {game.number}"
      if game.progress.has_passed(game.number) { <span class="earned">" · Passed"</span> }
    </p>
    <h2 id="ride-title" tabindex="-1">{game.puzzle.title}</h2>
    <p class="tip">{game.puzzle.tip}</p>
  </section>
}
