// How the page tests open a game, and the steps and readings that they share.
import test_tabs { BrowserTab, css, open_blank_tab, role, wait }
import vectors { vec2 }
import ./layout { Point }

// With these defaults it's what `open_tab` has, whose window is 1280 by 800.
pub data Device {
  window: (Int, Int)? = none,
  has_touch: Bool = false,
  is_muted: Bool = false,
  reduces_motion: Bool = false,
  skips_frames: Bool = false,
  is_storage_full: Bool = false,
}

// With no sound, a test that keeps to the keys runs in the simulated browser, which is far quicker.
const quick = Device { is_muted: true, skips_frames: true }

// It has room for all three panels.
pub const wide = Device { window: (1366, 860), is_muted: true }

pub fn phone(width: Int, height: Int) -> Device {
  Device { window: (width, height), has_touch: true, is_muted: true, reduces_motion: true }
}

pub const game_key = "sea-carousel"

// Saved games in which nothing has been played.
pub const unplayed = "\{}"
pub fn on_ride(number: Int) -> Text { "\{\"last_ride\":{number}}" }

// Opens the game in a browser that's been set up first. `saved` is its saved game's text, and a new
// player has none. To set nothing up, as for a second tab, a test calls `open_tab("/")`.
pub fn open_game(saved: Str? = none, device: Device = quick, browser: Str = "tab") -> BrowserTab {
  tab = open_blank_tab(browser: browser)
  if saved is some(text) { tab.store(:local, game_key, text) }
  if device.window is some((width, height)) { tab.resize(width, height) }
  if device.has_touch { tab.add_touch_screen() }
  if device.is_muted { tab.store(:device, "sea-carousel-sound", "false") }
  if device.reduces_motion { tab.set_reduced_motion(true) }
  if device.is_storage_full { tab.set_storage_full(true) }
  tab.visit("/")
  if device.skips_frames { tab.set_frame_rate(4) }
  tab
}

// Targets.

// Points of an <svg> are given in its own units.
pub const picture = css("#picture")

// A mount is written as its deck and its hour, such as "top-3", with 0 for twelve o'clock.
pub fn mount(name: Str) -> Text { css("#mount-{name}") }

pub fn tile(number: Int) -> Text { css(`.tile[aria-label^="Ride ` + "{number}:" + `"]`) }

// Steps by mouse.

pub fn seat(tab: BrowserTab, animal: Str, on: Str) {
  tab.click("Pick up {animal}")
  tab.click(mount(on))
}

pub fn solve_first_ride(tab: BrowserTab) {
  seat(tab, "whale 6", "middle-8")
  seat(tab, "squid 3", "top-4")
  seat(tab, "crab 1", "bottom-1")
}

pub fn choose_by_mouse(tab: BrowserTab, number: Int) {
  tab.click("All rides")
  tab.click(tile(number))
}

// Steps by keyboard.

// The keys have spaces between them, as in "q q ctrl+z".
pub fn press_keys(tab: BrowserTab, keys: Str) {
  for key in keys.words() { tab.press(key) }
}

pub fn press_buttons(tab: BrowserTab, targets: [Text]) {
  for target in targets { tab.press_in(target, "enter") }
}

pub fn choose_by_keys(tab: BrowserTab, number: Int) {
  press_buttons(tab, ["All rides", tile(number)])
}

// Takes hints until the ride is balanced, and starts it.
pub fn pass(tab: BrowserTab) {
  while tab.count(css(".start.ready")) == 0 { tab.press("h") }
  tab.press("g")
}

// Readings.

// What the page says is on a mount.
pub fn contents(tab: BrowserTab, name: Str) -> Text {
  (_, rest) = tab.name_of(mount(name)).cut_text(": ")
  rest else panic("a mount's label has another form")
}

pub fn notice(tab: BrowserTab) -> Text { tab.texts(css(".notice")).join("") }

pub fn readings(tab: BrowserTab) -> List<Text> { tab.texts(css(".reading")) }

// Whether an animal is in hand, from the queue or from a mount.
pub fn is_holding(tab: BrowserTab) -> Bool {
  tab.count(css(`:is(.place, .mount)[aria-pressed="true"]`)) > 0
}

// Ride 3's readings as it starts, where every animal is bolted on.
pub const third_start: List<Text> = ["Off by 13.54", "Off by 28.51"]

// Each deck's reading from the top down, and then how the top and the bottom compare.
pub fn pulls(tab: BrowserTab) -> List<Text> { tab.texts(css(".pulls dd, .likeness")) }

pub fn verdict(tab: BrowserTab) -> Text { tab.texts(css(".verdict")).join("") }

pub fn ticket(tab: BrowserTab) -> Text { tab.texts(css(".ticket .award")).join("") }

pub fn says_helped(tab: BrowserTab) -> Bool { tab.is_visible("Helped. Reset to try for gold.") }

// Whether the message shows, in an element that a screen reader announces.
pub fn says_unreadable(tab: BrowserTab) -> Bool {
  tab.texts(role(:alert)).has("Your saved game couldn't be read, so this is a new one.")
}

pub const unsaved = "Your latest play isn’t saved."

// The list's count of passes, and the rides that have a star there.
pub fn stars(tab: BrowserTab) -> Text {
  tab.press_in("All rides", "enter")
  (tally, rides) = (tab.texts(css(".tally")), tab.texts(css(".tile.passed b")))
  tab.press("escape")
  "{tally.join("")}: {rides.join(" ")}"
}

// The ride's number, and each deck's animals and empty hours once it has come to rest.
pub fn board(tab: BrowserTab) -> List<Text> {
  tab.press("escape")
  wait(2s)
  tab.texts(css(".brief .eyebrow, .machine"))
}

// The tip of an arrow is where its head's path begins.
pub fn tip_of(tab: BrowserTab, arrow: Str) -> Point {
  path = tab.attribute(css("{arrow} .head"), "d") else panic("there's no such arrow")
  numbers = path[1..].split(' ').list()
  vec2(numbers[0].to_float() else panic("no x"), numbers[1].to_float() else panic("no y"))
}
