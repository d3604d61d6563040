// The buttons for second thoughts.
import icons { Icon }
import ./game

pub view Tools() {
  live has_clue = game.offered_move is not none

  <div class="tools" role="group" aria-label="Tools">
    <button
      class="icon"
      aria-label="Undo"
      data-tip="Undo"
      disabled={not game.history.can_undo()}
      on.click={game.undo()}
    >
      <Icon name={icons.undo_2}/>
    </button>
    <button
      class="icon"
      aria-label="Redo"
      data-tip="Redo"
      disabled={not game.history.can_redo()}
      on.click={game.redo()}
    >
      <Icon name={icons.redo_2}/>
    </button>
    <button
      disabled={game.ride == game.puzzle.start and not game.is_helped}
      on.click={game.start_over()}
    >
      "Reset"
    </button>
    <button
      class="hint"
      data-tip={if @has_clue { "Makes the clue’s move" } else { "Gives a clue, and moves nothing" }}
      on.click={game.take_hint()}
    >
      <Icon name={icons.lightbulb}/>
      if @has_clue { "Show me" } else { "Hint" }
    </button>
  </div>
}
