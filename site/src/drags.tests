import test_tabs { BrowserTab, css, open_tab, wait }
import ./layout { mount_point }
import ./player {
  Device, choose_by_keys, choose_by_mouse, contents, game_key, is_holding, mount, notice, on_ride,
  open_game, phone, picture, press_keys, readings, seat, third_start, wide,
}

with test_tabs

test "an animal is dragged aboard, to another mount, and off again" {
  tab = open_tab("/")
  tab.drag("Pick up whale 6", mount("top-3"))
  expect contents(tab, "top-3") == "whale 6"
  tab.drag(mount("top-3"), mount("bottom-11"))
  expect contents(tab, "top-3") == "empty" and contents(tab, "bottom-11") == "whale 6"
  tab.drag(mount("bottom-11"), css("h1"))
  expect tab.is_visible("3 waiting to board") and tab.count(css(`[aria-pressed="true"]`)) == 0
}

test "an animal that's dragged onto another trades places with it, in one step for Undo" {
  tab = open_game(device: wide)
  seat(tab, "whale 6", "middle-8")
  seat(tab, "crab 1", "top-3")
  tab.drag(mount("middle-8"), mount("top-3"))
  expect contents(tab, "top-3") == "whale 6" and contents(tab, "middle-8") == "crab 1"
  expect not is_holding(tab) and readings(tab) == ["Off by 7.88", "Off by 20.29"]
  tab.click("Undo")
  expect contents(tab, "top-3") == "crab 1" and contents(tab, "middle-8") == "whale 6"
}

test "a drop on a bolted animal is refused, and leaves nothing in hand" {
  tab = open_tab("/")
  seat(tab, "crab 1", "top-3")
  tab.drag(mount("top-3"), mount("middle-2"))
  expect contents(tab, "top-3") == "crab 1"
  expect notice(tab) == "That animal is bolted on. It only moves when its deck turns."
  expect tab.count(css(`[aria-pressed="true"]`)) == 0 and tab.count(css(".carried")) == 0
}

test "a drag is previewed, and Escape calls it off" {
  tab = open_tab("/")
  tab.hover("Pick up whale 6")
  tab.pointer_down()
  tab.point_at(picture, -222.0, 522.0)
  expect readings(tab) == ["Would be 3.16", "Would be 9.06"] and tab.count(css(".carried")) == 1
  tab.press("escape")
  tab.pointer_up()
  expect contents(tab, "middle-8") == "empty" and readings(tab) == ["Off by 4.20", "Off by 9.86"]
  expect tab.count(css(".carried")) == 0
}

test "a key turns a deck under an animal that's being dragged, which lands where it's dropped" {
  tab = open_game(device: wide)
  tab.hover("Pick up whale 6")
  tab.pointer_down()
  tab.point_at(picture, -222.0, 522.0)
  tab.press("a")
  tab.pointer_up()
  expect contents(tab, "middle-8") == "whale 6"
  expect contents(tab, "middle-3") == "whale 6, bolted on"
  expect readings(tab) == ["Off by 3.30", "Off by 7.09"]
}

test "a drag goes on through B, and through an R that has nowhere to go" {
  tab = open_tab("/")
  tab.hover("Pick up whale 6")
  tab.pointer_down()
  tab.point_at(picture, -222.0, 522.0)
  press_keys(tab, "r b r")
  tab.pointer_up()
  expect contents(tab, "middle-8") == "whale 6"

  // What was bookmarked is the ride, and not its preview.
  tab.click("Go back")
  expect contents(tab, "middle-8") == "empty"
  tab.press("ctrl+z")
  expect contents(tab, "middle-8") == "whale 6"
}

test "Go back calls off a drag, of an animal or of a deck" {
  tab = open_tab("/")
  press_keys(tab, "b q")
  if each(true, false) { tab.hover("Pick up whale 6") } else { tab.point_at(picture, 65.0, 568.0) }
  tab.pointer_down()
  tab.point_at(picture, -222.0, 522.0)
  expect readings(tab)[0].starts_with("Would be")
  tab.press("r")
  tab.pointer_up()
  expect readings(tab) == ["Off by 4.20", "Off by 9.86"] and tab.count(css(".carried")) == 0
  expect notice(tab) == "Back at your bookmark." and tab.is_disabled("Go back")
}

test "a deck is dragged round by its rim, and settles on the nearest hour" {
  tab = open_tab("/")
  tab.point_at(picture, 65.0, 568.0)
  tab.pointer_down()
  for x in [58.0, 0.0, -100.0, -250.0] { tab.point_at(picture, x, 568.0) }
  expect contents(tab, "middle-2") == "whale 6, bolted on"
  expect readings(tab) == ["Would be 3.16", "Would be 3.16"]
  tab.pointer_up()
  expect contents(tab, "middle-4") == "whale 6, bolted on"
  expect notice(tab) == "Turned the middle deck 2 steps clockwise."
  wait(1s)
  expect tab.attribute(css(".rider.middle"), "transform") == "translate(221.7 522.0)"
}

test "a deck that's dragged round and back again hasn't moved, and leaves nothing to undo" {
  tab = open_game(device: wide)
  choose_by_mouse(tab, 3)
  tab.hover(mount("middle-5"))
  tab.pointer_down()
  tab.hover(mount("middle-7"))
  expect readings(tab) == ["Would be 12.65", "Would be 23.32"]
  tab.hover(mount("middle-5"))
  tab.pointer_up()
  expect readings(tab) == third_start and tab.is_disabled("Undo")
}

test "a finger drags an animal, and an interrupted touch moves nothing" {
  set_time_limit(120s)
  tab = open_game(device: Device { has_touch: true })
  seat(tab, "crab 1", "top-3")

  tab.finger_down(picture, 256.0, 275.0)
  tab.finger_move(picture, 0.0, 554.0)
  expect tab.name_of(css(".open.aimed")) == "Middle deck, 6 o’clock: empty"
  tab.cancel_touch()
  expect contents(tab, "top-3") == "crab 1" and tab.count(css(".carried")) == 0

  tab.finger_down(picture, 256.0, 275.0)
  tab.finger_move(picture, 0.0, 554.0)
  tab.finger_up()
  expect contents(tab, "middle-6") == "crab 1"

  tab.tap("Pick up whale 6")
  tab.tap(mount("bottom-3"))
  expect contents(tab, "bottom-3") == "whale 6"
}

test "a shaky click still picks an animal up, and still seats it" {
  tab = open_tab("/")
  tab.point_at("Pick up whale 6", 20.0, 20.0)
  tab.pointer_down()
  tab.point_at("Pick up whale 6", 32.0, 30.0)
  tab.pointer_up()
  tab.point_at(picture, 250.0, 287.0)
  tab.pointer_down()
  tab.point_at(picture, 262.0, 290.0)
  tab.pointer_up()
  expect contents(tab, "top-3") == "whale 6"
}

fn press_and_slip(tab: BrowserTab, target: Str, at: Point, slip: Point) {
  tab.point_at(target, at.x, at.y)
  tab.pointer_down()
  tab.point_at(target, at.x + slip.x, at.y + slip.y)
  tab.pointer_up()
}

test "a shaky click on an animal's head doesn't move it to the mount behind" {
  tab = open_tab("/")
  seat(tab, "whale 6", "top-3")
  press_and_slip(tab, picture, vec2(240.0, 262.0), vec2(-5.0, -3.0))
  expect notice(tab) == "Choose a mount for whale 6." and contents(tab, "top-3") == "whale 6"
}

test "a shaky click on a taken mount still trades places" {
  tab = open_tab("/")
  seat(tab, "whale 6", "top-6")
  tab.click("Pick up crab 1")
  press_and_slip(tab, picture, vec2(0.0, 335.0), vec2(8.0, 0.0))
  expect contents(tab, "top-6") == "crab 1"
}

// With the whale at 3 o'clock on the top deck, and the bolted whale at 3 o'clock in the middle.
table Pressed | target: Str         | x: F64 | y: F64 {
  queue       | ".place:last-child" | 20.0   | 20.0
  body        | "#picture"          | 256.0  | 271.0
  head        | "#picture"          | 238.0  | 253.0
  bolted      | "#picture"          | 256.0  | 471.0
  empty       | "#picture"          | 256.0  | 687.0
  rim         | "#picture"          | 65.0   | 568.0
}

// What the page says and saves after one press, on the game in `saved`.
fn outcome(tab: BrowserTab, saved: Text?, pressed: Pressed, has_crab: Bool, slip: Point) -> Text {
  tab.store(:local, game_key, saved)
  tab.reload()
  if has_crab { tab.press_in("Pick up crab 1", "enter") }
  scale = if pressed == :queue { 1.0 } else { width / tab.bounding_box(picture).width }
  press_and_slip(tab, css(pressed.target), vec2(pressed.x, pressed.y), slip * scale)
  "{notice(tab)} {tab.stored(:local, game_key) else ""}"
}

// The picture is smallest on a phone, so that's where a slip goes furthest.
test "a press that slips by nine pixels does just what a steady one does" {
  set_time_limit(120s)
  (pressed, has_crab) = (each(Pressed.all), each(false, true))
  tab = open_game(device: Device { window: (360, 900) })
  seat(tab, "whale 6", "top-3")
  tab.press("a")
  saved = tab.stored(:local, game_key)
  steady = outcome(tab, saved, pressed, has_crab, vec2(0.0, 0.0))
  for slip in [vec2(0.0, -9.0), vec2(-6.4, 6.4)] {
    expect outcome(tab, saved, pressed, has_crab, slip) == steady
  }
}

test "a tap that slips counts once, and a finger can still drag to the very next mount" {
  set_time_limit(120s)
  tab = open_game(device: Device { window: (340, 900), has_touch: true })
  seat(tab, "whale 6", "top-3")
  tab.finger_down(picture, 240.0, 262.0)
  tab.finger_move(picture, 230.0, 252.0)
  tab.finger_up()
  expect notice(tab) == "Choose a mount for whale 6."

  tab.finger_down(picture, 256.0, 271.0)
  tab.finger_move(picture, 222.0, 258.0)
  tab.finger_up()
  expect contents(tab, "top-2") == "whale 6"
}

test "an animal that's pressed on one ride isn't dragged on the next" {
  tab = open_tab("/")
  choose_by_mouse(tab, 12)
  tab.hover(css(".place:last-child"))
  tab.pointer_down()
  choose_by_keys(tab, 1)
  tab.point_at(picture, 0.0, 350.0)
  tab.pointer_up()
  expect contents(tab, "top-6") == "empty" and tab.is_visible("3 waiting to board")
}

fn scrolled(tab: BrowserTab) -> F64 { -tab.bounding_box(css("main")).y }

// How many of the picture's units there are to a pixel.
fn pixel(tab: BrowserTab) -> F64 { width / tab.bounding_box(picture).width }

// Gives how far the page scrolled down under the finger. `finger_down` may scroll to reach it
// first.
fn swipe(tab: BrowserTab, from: Point, through: [Point]) -> F64 {
  tab.finger_down(picture, from.x, from.y)
  before = scrolled(tab)
  for point in through { tab.finger_move(picture, point.x, point.y) }
  tab.finger_up()
  scrolled(tab) - before
}

const middle_five = mount_point(:middle, 5.0)

test "on a short phone, a swipe up from a deck scrolls the page, and one sideways turns the deck" {
  tab = open_game(saved: on_ride(3), device: phone(375, 553))
  distance = swipe(tab, middle_five, [middle_five - vec2(0.0, 150.0 * pixel(tab))])
  expect readings(tab) == third_start and tab.is_disabled("Undo") and distance > 100.0

  tab.scroll_by(picture, 0.0, -500.0)
  expect swipe(tab, middle_five, [mount_point(:middle, 7.0)]) == 0.0
  expect readings(tab) == ["Off by 12.65", "Off by 23.32"]
  expect notice(tab) == "Turned the middle deck 2 steps clockwise."
}

test "where the page fits, a swipe up still turns the deck" {
  tab = open_game(saved: on_ride(3), device: phone(390, 800))
  expect swipe(tab, middle_five, [middle_five - vec2(0.0, 150.0 * pixel(tab))]) == 0.0
  expect readings(tab) == ["Off by 2.93", "Off by 10.64"]
  expect notice(tab) == "Turned the middle deck 5 steps counterclockwise."
}

test "on a short phone, a finger carries an animal down from the queue, and up a deck" {
  tab = open_game(saved: on_ride(1), device: phone(375, 553))
  tab.finger_down("Pick up whale 6", 20.0, 20.0)
  tab.finger_move(picture, -222.0, 522.0)
  tab.finger_up()
  expect contents(tab, "middle-8") == "whale 6" and scrolled(tab) == 0.0
  expect readings(tab) == ["Off by 3.16", "Off by 9.06"]

  expect swipe(tab, vec2(-222.0, 503.0), [mount_point(:top, 8.0)]) == 0.0
  expect contents(tab, "top-8") == "whale 6"
}

// Each way to have hold of a deck, on ride 4. With an animal in hand, only the rim turns one.
table Hold | x: F64 | y: F64 {
  rim      | 65.0   | 568.0
  empty    | -128.0 | 542.0
  broken   | 0.0    | 551.0
  bolted   | -222.0 | 439.0
  in_hand  | 65.0   | 568.0
}

// What's saved, and all that the page says, which includes any animal in hand.
fn standing(tab: BrowserTab) -> Text { "{tab.stored(:local, game_key) else ""} {tab.screen()}" }

// The hours at which a finger sets off. 1.4 is just upright of the diagonal, and 1.6 just sideways.
const upright_headings = [0.0, 1.4, 4.6, 6.0, 7.4, 10.6]
const sideways_headings = [1.6, 3.0, 4.4, 7.6, 9.0, 10.4]

// A finger that sets off for 40 pixels, and then goes a long way in the other direction.
fn dogleg(tab: BrowserTab, from: Point, heading: F64) -> List<Point> {
  corner = from + layout.hand(heading) * 40.0 * pixel(tab)
  [
    corner,
    if upright_headings.has(heading) { vec2(250.0, corner.y) } else { vec2(corner.x, 235.0) },
  ]
}

test "on a page that scrolls, a touch that sets off up or down a deck scrolls, and changes nothing" {
  set_time_limit(120s)
  hold = each(Hold.all)
  tab = open_game(saved: on_ride(4), device: phone(375, 553))
  if hold == :in_hand { tab.tap(css(".place:first-child")) }
  (from, before) = (vec2(hold.x, hold.y), standing(tab))
  for heading in upright_headings {
    tab.scroll_by(css("main"), 0.0, 100.0 - scrolled(tab))
    expect swipe(tab, from, dogleg(tab, from, heading)) * layout.hand(heading).y < 0.0
    expect standing(tab) == before
  }
}

test "any other touch on a deck turns it just as the mouse does, and doesn't scroll" {
  set_time_limit(120s)
  (hold, fits) = (each(Hold.all), each(false, true))
  tab = open_game(saved: on_ride(4), device: phone(375, if fits { 800 } else { 553 }))
  from = vec2(hold.x, hold.y)
  for heading in if fits { upright_headings } else { sideways_headings } {
    if hold == :in_hand { tab.press_in(css(".place:first-child"), "enter") }
    path = dogleg(tab, from, heading) + [mount_point(:middle, 3.0)]
    expect swipe(tab, from, path) == 0.0
    by_finger = notice(tab)
    press_keys(tab, "ctrl+z escape")

    tab.point_at(picture, from.x, from.y)
    tab.pointer_down()
    for point in path { tab.point_at(picture, point.x, point.y) }
    tab.pointer_up()
    expect notice(tab) == by_finger and by_finger.starts_with("Turned the middle deck")
    tab.press("ctrl+z")
  }
}

// Some phones take a touch over to scroll before it has gone ten pixels.
test "an animal stays in hand when the browser takes a touch on a rim to scroll" {
  tab = open_game(saved: on_ride(4), device: phone(375, 553))
  tab.tap(css(".place:first-child"))
  before = standing(tab)
  tab.finger_down(picture, 65.0, 568.0)
  tab.finger_move(picture, 65.0, 568.0 - 9.0 * pixel(tab))
  tab.cancel_touch()
  expect standing(tab) == before
}
