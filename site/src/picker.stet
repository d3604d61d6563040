// The dialog in which a ride is chosen.
import icons { Icon }
import widgets/dialog
import ./commands
import ./game
import ./star { Star, star_name }
import ./tour { RideNumber }

pub view Picker(on.close) {
  live passed = game.progress.pass_count()
  live golds = game.progress.gold_count()

  <dialog.Dialog class="picker" aria-label="Choose a ride" on.close={on.close()}>
    <header>
      <h2>"Choose a ride"</h2>
      <p class="tally">
        "{@passed.with_noun("ride", "rides")} passed"
        if @golds > 0 { ", {@golds} gold" }
      </p>
      <button class="ghost icon" aria-label="Close" on.click={on.close()}>
        <Icon name={icons.x}/>
      </button>
    </header>
    <h3 class="eyebrow">"The tour"</h3>
    <div class="tiles">
      for number in 1..=tour.rides.size { <Tile number={number} on.choose={on.close()}/> }
    </div>
    <h3 class="eyebrow">"Mystery rides"</h3>
    <div class="tiles">
      for number in game.progress.mysteries() { <Tile number={number} on.choose={on.close()}/> }
    </div>
  </dialog.Dialog>
}

view Tile(number: RideNumber, on.choose) {
  live title = tour.puzzle(number).title
  live has_passed = game.progress.has_passed(number)
  live is_gold = game.progress.has_gold(number)
  live standing = if @has_passed { ", passed, {star_name(@is_gold)}" } else { "" }

  <button
    class="plain tile"
    class.passed={@has_passed}
    aria-label="Ride {number}: {@title}{@standing}"
    aria-current={if number == game.number { "true" }}
    autofocus={number == game.number}
    on.click={
      if number != game.number { commands.run(:open(number)) }
      on.choose()
    }
  >
    <b>"{number}"</b>
    <span>{@title}</span>
    if @has_passed { <Star is_gold={@is_gold}/> }
  </button>
}
