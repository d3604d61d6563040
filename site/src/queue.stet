// The animals that are waiting to board.
import icons { Icon }
import ./balance { inspect }
import ./creatures { Portrait }
import ./drags
import ./game
import ./hand
import ./organ
import ./ride { Animal }
import ./saves
import ./words

pub view Queue() {
  live waiting = game.ride.waiting_count()

  <section class="queue plate" aria-label="Queue">
    <h3 class="eyebrow">
      if @waiting == 0 { "All aboard" } else { "{@waiting} waiting to board" }
    </h3>
    <div class="places">
      for id, animal in game.ride.animals key id {
        if not animal.is_bolted { <Place id={id} animal={animal}/> }
      }
    </div>
    <div class="messages">
      if saves.is_lost {
        <p role="alert" class="refusal">
          "Your saved game couldn't be read, so this is a new one."
        </p>
      }
      if saves.has_failed {
        <p role="alert" class="refusal">"Your latest play isn’t saved."</p>
      } else if organ.is_unsaved {
        <p role="alert" class="refusal">"The sound’s setting isn’t saved."</p>
      }
      <p role="status" class="notice" class.refusal={game.notice?.is_refusal else false}>
        {game.notice?.text else words.next_step(inspect(game.ride))}
      </p>
    </div>
    <p class="helped" aria-live="polite">
      if game.is_helped { "Helped. Reset to try for gold." }
    </p>
  </section>
}

view Place(id: Size, animal: Animal) {
  live is_aboard = animal.seat is not none

  <button
    class="plain place"
    class.aboard={@is_aboard}
    aria-label="{if @is_aboard { "Call back" } else { "Pick up" }} {words.animal_name(animal)}"
    aria-pressed={not @is_aboard and game.held == id}
    on.pointerdown={if not @is_aboard { drags.begin(:animal(id), event) }}
    on.click={if not drags.is_end_of_drag(event) { hand.press_queue(id) }}
  >
    <Portrait weight={animal.weight}/>
    if @is_aboard { <Icon name={icons.undo_2}/> }
  </button>
}
