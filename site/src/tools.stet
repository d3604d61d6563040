// The buttons for second thoughts.
import icons { Icon }
import widgets/floating { Placement }
import widgets/menus
import ./commands
import ./game

pub view Tools() {
  live has_clue = game.offered_move is not none

  <div class="tools" role="group" aria-label="Tools">
    // A phone has no room for the two buttons, so the styles show this popover in their place.
    <BookmarkButtons/>
    <menus.Popover
      class="icon bookmark-opener"
      aria-label="Bookmark or go back"
      popup_label="Your bookmark"
      popup_class="bookmark-popover"
      placement={Placement { side: :top, align: :center }}
    >
      view label() { <Icon name={icons.bookmark}/> }
      <BookmarkButtons/>
    </menus.Popover>
    <button
      class="icon"
      aria-label="Undo"
      data-tip="Undo"
      disabled={not game.history.can_undo()}
      on.click={game.undo()}
    >
      <Icon name={icons.undo_2}/>
    </button>
    <button
      class="icon"
      aria-label="Redo"
      data-tip="Redo"
      disabled={not game.history.can_redo()}
      on.click={game.redo()}
    >
      <Icon name={icons.redo_2}/>
    </button>
    <button
      disabled={game.ride == game.puzzle.start and not game.is_helped}
      on.click={game.reset()}
    >
      "Reset"
    </button>
    <button
      class="hint"
      data-tip={if @has_clue { "Makes the clue’s move" } else { "Gives a clue, and moves nothing" }}
      on.click={game.take_hint()}
    >
      <Icon name={icons.lightbulb}/>
      if @has_clue { "Show me" } else { "Hint" }
    </button>
  </div>
}

view BookmarkButtons() {
  fn bookmark() {
    menus.close_popover()
    game.set_bookmark()
  }

  // Of the tools' buttons, only this one ends a drag, so it's the only one that runs a command.
  fn go_back() {
    menus.close_popover()
    commands.run(:go_back)
  }

  <div class="bookmark-buttons">
    <button data-tip="Notes the ride as it stands" on.click={bookmark()}>
      <Icon name={icons.bookmark}/>
      "Bookmark"
    </button>
    <button
      data-tip="Returns to your bookmark"
      disabled={not game.can_go_back}
      on.click={go_back()}
    >
      "Go back"
    </button>
  </div>
}
