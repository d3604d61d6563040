// Steps and readings that the page tests share.
import test_tabs { BrowserTab, css, open_blank_tab }

// Points of an <svg> are given in its own units.
pub const picture = css("#picture")

// A mount is written as its deck and its hour, such as "top-3", with 0 for twelve o'clock.
pub fn mount(name: Str) -> Text { css("#mount-{name}") }

pub fn seat(tab: BrowserTab, animal: Str, on: Str) {
  tab.click("Pick up {animal}")
  tab.click(mount(on))
}

// What the page says is on a mount.
pub fn contents(tab: BrowserTab, name: Str) -> Text {
  (_, rest) = tab.name_of(mount(name)).cut_text(": ")
  rest else panic("a mount's label has another form")
}

pub fn notice(tab: BrowserTab) -> Text { tab.texts(css(".notice")).join("") }

pub fn readings(tab: BrowserTab) -> List<Text> { tab.texts(css(".reading")) }

pub fn verdict(tab: BrowserTab) -> Text { tab.texts(css(".verdict")).join("") }

pub fn solve_first_ride(tab: BrowserTab) {
  seat(tab, "whale 6", "middle-8")
  seat(tab, "squid 3", "top-4")
  seat(tab, "crab 1", "bottom-1")
}

pub fn tile(number: Int) -> Text { css(`.tile[aria-label^="Ride ` + "{number}:" + `"]`) }

pub fn choose(tab: BrowserTab, number: Int) {
  tab.click("All rides")
  tab.click(tile(number))
}

// Each deck's reading from the top down, and then how the top and the bottom compare.
pub fn pulls(tab: BrowserTab) -> List<Text> { tab.texts(css(".pulls dd, .likeness")) }

// A window with room for all three panels.
pub fn open_wide(browser: Str = "tab") -> BrowserTab {
  tab = open_blank_tab(browser: browser)
  tab.store(:device, "sea-carousel-sound", "false")
  tab.resize(1366, 860)
  tab.visit("/")
  tab
}

pub fn open_phone(width: Int, height: Int, ride: Int) -> BrowserTab {
  tab = open_blank_tab()
  tab.store(:local, "sea-carousel", "\{\"last_ride\":{ride}}")
  tab.store(:device, "sea-carousel-sound", "false")
  tab.add_touch_screen()
  tab.set_reduced_motion(true)
  tab.resize(width, height)
  tab.visit("/")
  tab
}

pub const unsaved = "Your latest play isn’t saved."

pub fn says_helped(tab: BrowserTab) -> Bool { tab.is_visible("Helped. Reset to try for gold.") }

pub fn ticket(tab: BrowserTab) -> Text { tab.texts(css(".ticket .award")).join("") }

// Ride 3 as it starts, where every animal is bolted on.
pub const third_start: List<Text> = ["Off by 13.54", "Off by 28.51"]

pub fn press_keys(tab: BrowserTab, keys: Str) {
  for key in keys.words() { tab.press(key) }
}
