// Dragging an animal to a mount, and dragging a deck round.
import page
import vectors { vec2 }
import extra/sortable/dragging
import ./creatures { Portrait }
import ./game
import ./hand { Twist }
import ./layout { Point, hour_at, shorter_way, spot_near, width }
import ./ride { Deck, Seat }

// A deck is held by its rim, or by a mount that has no loose animal.
pub type Grip = animal(Size) | deck(Deck, mount: Seat?)

// A press has to go further than this many pixels to be a drag. The tracker's own four would turn
// many a tap into a move, since the mounts at the carousel's sides are so close together.
const longest_slip = 10.0

// A press goes through these in order, to `carrying` or `turning`, and may end at any of them.
// `may_scroll` marks a finger on a deck of a page that scrolls, which could mean to move either.
type Stage =
  | idle
  | pressed(may_scroll: Bool)         // The pointer has stayed within the tracker's four pixels.
  | slipping(Grip, may_scroll: Bool)  // It has left those, but is still within `longest_slip`.
  | carrying                          // It's dragging `game.held`.
  | turning(last_hour: F64)           // It's dragging `hand.twist`, and was last at this hour.

// The tracker doesn't tell of a steady press's end, so `pressed` stays until the next one.
var stage = Stage.idle
var pressed_at = dragging.Point { x: 0.0, y: 0.0 }

live drag = dragging.drag<Grip>(
  on.lift: lift(value),
  on.follow: follow(),
  on.drop: drop(),
  on.cancel: interrupt(),
)

// How far the pointer has come since the press.
live travel = vec2(@drag.pointer.x - @pressed_at.x, @drag.pointer.y - @pressed_at.y)
live is_going_up_or_down = @travel.y.abs() > @travel.x.abs()

// A finger that has hold of something mustn't scroll the page. One that may scroll is left free to,
// until it's seen to go sideways.
pub live holds_page = @drag.is_pressed and match @stage {
  :pressed(may_scroll) => not may_scroll
  :slipping(_, may_scroll) => not (may_scroll and @is_going_up_or_down)
  else => true
}

// A drag that ends where it began is followed by a click, which mustn't count as a second press.
// This isn't a stage, since it outlasts the press, and any pointer's next press clears it.
var ignores_click = false

// The page calls this for every press but those that `begin` takes, which don't bubble up to it.
pub fn note_new_press() { @ignores_click = false }

// A click from the keyboard has a count of zero.
pub fn is_end_of_drag(click: PointerEvent) -> Bool { @ignores_click and click.click_count > 0 }

pub fn begin(target: Grip, event: PointerEvent) {
  note_new_press()
  if not @drag.begin(target, event.handle, on_handle: true) { return }
  @pressed_at = @drag.pointer
  @stage = :pressed(event.touch and target is :deck(_, _) and is_page_taller_than_window())
}

// The window's height is a whole number, so less than a pixel more may only be its rounding.
fn is_page_taller_than_window() -> Bool {
  whole = page.rect("html") else panic("there's always a page")
  whole.height >= F64(Window.size().1 + 1)
}

// The tracker takes the press for a drag from here on, though it may only be a slip.
fn lift(target: Grip) {
  @ignores_click = true
  @stage = :slipping(target, @stage == :pressed(true))
  follow()
}

fn follow() {
  if @stage is :slipping(target, may_scroll) and @travel.length() > longest_slip {
    if may_scroll and @is_going_up_or_down {
      @drag.stop()
      return release()
    }

    take_hold(target)
  }

  match @stage {
    :carrying => hand.aim_at(spot_near(pointer()))
    :turning(last_hour) => {
      twist = held_twist()
      hour = hour_at(twist.deck, pointer())
      hand.set_twist(Twist { ..twist, hours: twist.hours + shorter_way(last_hour, hour) })
      @stage = :turning(hour)
    }
    else => {}
  }
}

fn take_hold(target: Grip) {
  match target {
    :animal(animal) => {
      @stage = :carrying
      game.pick_up(animal)
    }
    :deck(deck, _) => {
      @stage = :turning(hour_at(deck, in_picture(@pressed_at)))
      game.stop_spinning()
      hand.set_twist(Twist { deck, hours: 0.0 })
    }
  }
}

fn held_twist() -> Twist {
  hand.twist else panic("a deck that's being turned has a twist")
}

fn drop() {
  match @stage {
    :slipping(target, _) => click(target)
    :carrying => if game.held is some(animal) { drop_animal(animal) }
    :turning(_) => {
      twist = held_twist()
      if twist.steps() != 0 { game.play(:turn(twist.deck, twist.steps())) }
    }
    else => {}
  }

  release()
}

// The browser sends no click if the pointer has slipped off its button, so this stands in for it.
fn click(target: Grip) {
  match target {
    :animal(animal) => match game.ride.animals[animal].seat {
      some(seat) => hand.press_mount(seat)
      none => hand.press_queue(animal)
    }
    :deck(_, pressed) => if pressed is some(seat) { hand.press_mount(seat) }
  }
}

// An animal that's dropped away from every mount goes back to the queue. One that's dropped where
// it was stays in hand, since that was most likely a shaky click.
fn drop_animal(animal: Size) {
  from = game.ride.animals[animal].seat
  to = spot_near(pointer()).map(spot => game.ride.seat_facing(spot.deck, spot.hour))
  if to == from { return }
  game.play(if to is some(seat) { :seat(animal, seat) } else { :unseat(animal) })
  game.let_go()
}

// The browser has taken the press away. Some phones do that to scroll before a finger has gone
// `longest_slip`, and a scroll mustn't take an animal out of the player's hand.
fn interrupt() {
  if @stage is :slipping(_, true) { release() } else { cancel() }
}

// Calls off any drag, and lets go of any animal.
pub fn cancel() {
  @drag.stop()
  release()
  game.let_go()
}

fn release() {
  @stage = :idle
  hand.set_twist(none)
  hand.aim_at(none)
}

fn pointer() -> Point { in_picture(@drag.pointer) }

// A place in the window, in the picture's own units.
fn in_picture(place: dragging.Point) -> Point {
  box = page.rect("#picture") else panic("the carousel is always drawn")
  vec2(place.x - box.x - box.width / 2.0, place.y - box.y) * (width / box.width)
}

pub view Carried() {
  if @stage == :carrying and game.held is some(animal) {
    <div class="carried" style.left="{@drag.pointer.x}px" style.top="{@drag.pointer.y}px">
      <Portrait weight={game.ride.animals[animal].weight}/>
    </div>
  }
}
