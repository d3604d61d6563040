// Dragging an animal to a mount, and dragging a deck round.
import page
import vectors { vec2 }
import extra/sortable/dragging
import ./creatures { Portrait }
import ./game
import ./hand { Twist }
import ./layout { Point, hour_at, shorter_way, spot_near, width }
import ./ride { Deck, Seat }

// A deck is held by its rim, or by a mount that has no loose animal.
pub type Grip = animal(Size) | deck(Deck, mount: Seat?)

// A press has to go further than this many pixels to be a drag. The tracker's own four would turn
// many a tap into a move, since the mounts at the carousel's sides are so close together.
const longest_slip = 10.0

var pressed_at = dragging.Point { x: 0.0, y: 0.0 }

// Whether the press is a finger's, on a deck of a page that scrolls, and hasn't yet shown which of
// the two it's meant to move.
var may_scroll = false

// What's been pressed, if the pointer has moved too little to be dragging it.
var slipping: Grip? = none
var grip: Grip? = none

// The hour that the pointer was last at, as seen from the hub of the deck that it's turning.
var last_hour = 0.0

live drag = dragging.drag<Grip>(
  on.lift: slip(value),
  on.follow: follow(),
  on.drop: drop(),
  on.cancel: if @may_scroll { release() } else { cancel() },
)

// How far the pointer has come since the press.
live travel = vec2(@drag.pointer.x - @pressed_at.x, @drag.pointer.y - @pressed_at.y)

// Until the finger is seen to go sideways, the browser is left free to scroll.
live is_scrolling = @may_scroll and (@slipping is none or @travel.y.abs() > @travel.x.abs())

pub fn begin(target: Grip, event: PointerEvent) {
  note_new_press()
  if not @drag.begin(target, event.handle, on_handle: true) { return }
  @pressed_at = @drag.pointer
  @may_scroll = event.touch and target is :deck(_, _) and is_page_taller_than_window()
}

// The window's height is a whole number, so less than a pixel more may only be its rounding.
fn is_page_taller_than_window() -> Bool {
  whole = page.rect("html") else panic("there's always a page")
  whole.height >= F64(Window.size().1 + 1)
}

// A finger that has hold of something mustn't scroll the page.
pub live holds_page = @drag.is_pressed and not @is_scrolling

// A drag that ends where it began is followed by a click, which mustn't count as a second press.
var has_dragged = false

// The page calls this for every press but those that `begin` takes, which don't bubble up to it.
pub fn note_new_press() { @has_dragged = false }

// A click from the keyboard has a count of zero.
pub fn is_end_of_drag(click: PointerEvent) -> Bool { @has_dragged and click.click_count > 0 }

fn slip(target: Grip) {
  @has_dragged = true
  @slipping = target
  follow()
}

fn lift(target: Grip) {
  (@slipping, @grip, @may_scroll) = (none, target, false)
  match target {
    :animal(animal) => game.pick_up(animal)
    :deck(deck, _) => {
      game.stop()
      @last_hour = hour_at(deck, in_picture(@pressed_at))
      hand.set_twist(Twist { deck, hours: 0.0 })
    }
  }
}

fn follow() {
  if @slipping is some(target) {
    if @travel.length() <= longest_slip { return }
    if @is_scrolling {
      @drag.stop()
      return release()
    }

    lift(target)
  }

  if hand.twist is some(twist) {
    hour = hour_at(twist.deck, pointer())
    hand.set_twist(Twist { ..twist, hours: twist.hours + shorter_way(@last_hour, hour) })
    @last_hour = hour
  } else {
    hand.aim_at(spot_near(pointer()))
  }
}

fn drop() {
  if @slipping is some(target) {
    click(target)
  } else if hand.twist is some(twist) {
    if twist.steps() != 0 { game.play(:turn(twist.deck, twist.steps())) }
  } else if game.held is some(animal) {
    drop_animal(animal)
  }

  release()
}

// The browser sends no click if the pointer has slipped off its button, so this stands in for it.
fn click(target: Grip) {
  match target {
    :animal(animal) => match game.ride.animals[animal].seat {
      some(seat) => hand.press_mount(seat)
      none => hand.press_queue(animal)
    }
    :deck(_, pressed) => if pressed is some(seat) { hand.press_mount(seat) }
  }
}

// An animal that's dropped away from every mount goes back to the queue. One that's dropped where
// it was stays in hand, since that was most likely a shaky click.
fn drop_animal(animal: Size) {
  from = game.ride.animals[animal].seat
  to = spot_near(pointer()).map(spot => game.ride.seat_facing(spot.deck, spot.hour))
  if to == from { return }
  game.play(if to is some(seat) { :seat(animal, seat) } else { :unseat(animal) })
  game.let_go()
}

// Calls off any drag, and lets go of any animal.
pub fn cancel() {
  @drag.stop()
  release()
  game.let_go()
}

fn release() {
  (@slipping, @grip) = (none, none)
  hand.set_twist(none)
  hand.aim_at(none)
}

fn pointer() -> Point { in_picture(@drag.pointer) }

// A place in the window, in the picture's own units.
fn in_picture(place: dragging.Point) -> Point {
  box = page.rect("#picture") else panic("the carousel is always drawn")
  vec2(place.x - box.x - box.width / 2.0, place.y - box.y) * (width / box.width)
}

pub view Carried() {
  if @grip is some(:animal(_)) and game.held is some(animal) {
    <div class="carried" style.left="{@drag.pointer.x}px" style.top="{@drag.pointer.y}px">
      <Portrait weight={game.ride.animals[animal].weight}/>
    </div>
  }
}
