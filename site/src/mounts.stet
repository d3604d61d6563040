// An invisible button over each mount. They stay at their hours while the decks turn beneath them.
import ./drags
import ./exact { Hour, hour_after }
import ./game
import ./hand
import ./layout { Spot, hub, mount_point, radius, squash }
import ./ride { Deck }
import ./words

// The 36 buttons are one stop for Tab, and the arrow keys move among them.
var cursor = Spot { deck: :top, hour: 0 }

// Where two buttons overlap, the later one gets the press. So each side goes from back to front, as
// its animals are drawn.
const back_to_front: List<Hour> = [0, 1, 2, 3, 4, 5, 11, 10, 9, 8, 7, 6]

pub view Mounts() {
  for deck in Deck.all {
    <ellipse
      class="rim"
      cy={hub(deck).y + 4.0}
      rx={radius}
      ry={radius * squash}
      on.pointerdown={drags.begin(:deck(deck, none), event)}
    />
  }
  for deck in Deck.all {
    for hour in back_to_front { <Mount deck={deck} hour={hour}/> }
  }
}

view Mount(deck: Deck, hour: Hour) {
  live spot = Spot { deck, hour }
  live seat = game.ride.seat_facing(deck, hour)
  live rider = game.ride.rider(@seat)
  live is_loose = @rider is some(id) and not game.ride.animals[id].is_bolted
  live is_open = @is_loose or (@rider is none and not game.ride.broken.has(@seat))
  live point = mount_point(deck, F64(hour))

  <circle
    id={mount_id(deck, hour)}
    class="mount"
    class.loose={@is_loose}
    class.open={@is_open and game.held is not none}
    class.aimed={hand.aim == @spot}
    cx={@point.x}
    cy={@point.y - (if @rider is none { 3.0 } else { 19.0 })}
    r={if @rider is none { 25 } else { 30 }}
    role="button"
    aria-label={words.mount_label(game.ride, @seat)}
    aria-pressed={@rider is not none and @rider == game.held}
    tabindex={if @cursor == @spot { 0 } else { -1 }}
    on.focus={
      @cursor = @spot
      hand.aim_at(@spot)
    }
    on.blur={hand.aim_at(none)}
    on.pointerenter={hand.aim_at(@spot)}
    on.pointerleave={hand.aim_at(none)}
    on.pointerdown={
      if @is_loose and @rider is some(id) {
        drags.begin(:animal(id), event)
      } else if game.held is none {
        drags.begin(:deck(deck, @seat), event)
      }
    }
    on.click={if not drags.is_end_of_drag(event) { hand.press_mount(@seat) }}
    on.keydown={press_key(event, deck, hour)}
  />
}

fn mount_id(deck: Deck, hour: Hour) -> HtmlName { "mount-{deck.name}-{hour}" }

fn press_key(event: KeyEvent, deck: Deck, hour: Hour) {
  if event.ctrl or event.meta or event.alt { return }
  seat = game.ride.seat_facing(deck, hour)
  match event.key {
    "Enter" | " " => if not event.repeat { hand.press_mount(seat) }
    "Delete" | "Backspace" => if game.ride.rider(seat) is some(animal) {
      game.play(:unseat(animal))
    }
    "ArrowRight" => Window.focus(mount_id(deck, hour_after(hour, 1)))
    "ArrowLeft" => Window.focus(mount_id(deck, hour_after(hour, -1)))
    "ArrowUp" => Window.focus(mount_id(Deck.all.get(Int(deck) - 1) else deck, hour))
    "ArrowDown" => Window.focus(mount_id(Deck.all.get(Int(deck) + 1) else deck, hour))
    else => return
  }

  event.prevent_default()
}
