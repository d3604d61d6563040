// What the page makes of saved text that it didn't write, or hasn't heard about.
import json
import test_tabs { BrowserTab, TabStorageArea, css, open_tab, role, wait }
import ./attempt { Attempt, finished }
import ./player {
  board, choose_by_keys, contents, game_key, mount, open_game, pass, press_buttons, press_keys,
  stars, unplayed, unsaved,
}
import ./progress { Progress }

with test_tabs

test "a mount that doesn't exist, in one ride's record, doesn't cost another ride its pass" {
  tab = open_game(
    saved: `{"records":[{"ride":1,"has_passed":true},{"ride":2,"seats":[{"deck":"top","mount":12}]}]}`
  )
  expect tab.texts(css(".brief .eyebrow")) == ["Ride 1 · Passed"]
}

test "a ride that has two records counts as one pass" {
  tab = open_game(saved: `{"records":[{"ride":1,"has_passed":true},{"ride":1,"has_passed":true}]}`)
  tab.press_in("All rides", "enter")
  expect tab.texts(css(".tally")) == ["1 ride passed"]
}

// Rides 1 and 3 have passed, and ride 1 has its crab aboard. A "?" marks where the damage goes.
const crab_aboard = `{"ride":1,"has_passed":true,"turns":[0,0,0],"seats":[`
  + `{"deck":"middle","mount":2},null,null,{"deck":"top","mount":10},{"deck":"top","mount":3},`
  + `{"deck":"bottom","mount":7}]}`

const damaged_games = [
  `{"last_ride":?,"records":[{"ride":3,"has_passed":true},CRAB]}`,
  `{"records":[?,{"ride":3,"has_passed":true},CRAB]}`,
  `{"records":[CRAB,{"ride":?,"has_passed":true},{"ride":3,"has_passed":true}]}`,
  `{"records":[CRAB,{"ride":3,"has_passed":true},{"ride":4,"has_passed":?}]}`,
  `{"records":[CRAB,{"ride":3,"has_passed":true},{"ride":3,"has_passed":true,"turns":?}]}`,
  `{"records":[CRAB,{"ride":3,"has_passed":true,"turns":[0,?,0]},{"ride":4,"turns":?}]}`,
  `{"records":[{"ride":3,"has_passed":true,"seats":?},CRAB]}`,
  `{"records":[{"ride":3,"has_passed":true,"seats":[{"deck":?,"mount":?}]},CRAB]}`,
]

test "a bad value in a saved game neither costs nor earns a pass, and spoils no other ride" {
  set_time_limit(120s)
  damaged = each(damaged_games).replace("?", each("null", "1000", "1.5", `"attic"`, "[[]]"))
  tab = open_game(saved: damaged.replace("CRAB", crab_aboard))
  expect contents(tab, "top-3") == "crab 1"

  // The game has to outlast a save too.
  tab.press("q")
  tab.reload()
  expect contents(tab, "top-4") == "crab 1"
  tab.press_in("All rides", "enter")
  expect tab.texts(css(".tile.passed b")) == ["1", "3"]
  expect tab.texts(css(".tally")) == ["2 rides passed"]
}

// A tab misses a save if it's frozen at the time, or if it saves too before the news arrives.
fn save_elsewhere(tab: BrowserTab, attempt: Attempt, is_heard: Bool) {
  var saved = json.decode<Progress>(tab.stored(:local, game_key) else panic("nothing is saved"))
  saved.remember(attempt)
  tab.store(:local, game_key, json.encode(saved), is_heard: is_heard)
}

test "a move stays made in a tab that has missed another's work on another ride" {
  tab = open_game(saved: unplayed)
  save_elsewhere(tab, Attempt(2), is_heard: false)
  tab.press("a")
  expect contents(tab, "middle-3") == "whale 6, bolted on" and tab.is_enabled("Undo")
}

test "an arrow's turn stays made in a tab that has missed a move on another ride, and so does that" {
  tab = open_game(saved: unplayed)
  save_elsewhere(tab, Attempt(2).after(:turn(:top, 1)), is_heard: false)
  take_step(tab, :arrow)
  wait(2s)
  expect contents(tab, "middle-3") == "whale 6, bolted on" and tab.is_enabled("Undo")
  choose_by_keys(tab, 2)
  expect contents(tab, "top-1") == "crab 2, bolted on"
}

test "opening a ride doesn't erase the work that this tab has missed on it" {
  tab = open_game(saved: unplayed)
  save_elsewhere(tab, finished(2), is_heard: false)
  choose_by_keys(tab, 2)
  tab.reload()
  expect tab.is_visible("All aboard")
}

// All that a player can do that ends in a save.
type Step = turn | arrow | seat | call_back | undo | redo | reset | go_back | hint | start | open

fn take_step(tab: BrowserTab, step: Step) {
  match step {
    :turn => tab.press("a")
    :arrow => tab.press_in("Turn the middle deck clockwise", "enter")
    :seat => press_buttons(tab, [mount("bottom-1"), mount("top-0")])
    :call_back => tab.press_in("Call back crab 1", "enter")
    :undo => tab.press("ctrl+z")
    :redo => tab.press("ctrl+shift+z")
    :reset => tab.press_in("Reset", "enter")
    :go_back => tab.press("r")
    :hint => tab.press("h")
    :start => tab.press("g")
    :open => choose_by_keys(tab, 2)
  }
}

// What's shown and what's saved, if a step on ride 1 follows another tab's work.
fn outcome(step: Step, elsewhere: Attempt, is_heard: Bool) -> (Text, Text?) {
  tab = open_game(saved: unplayed, browser: "{is_heard}")
  press_buttons(tab, ["Pick up crab 1", mount("bottom-1")])
  press_keys(tab, "b q q ctrl+z")
  save_elsewhere(tab, elsewhere, is_heard)
  take_step(tab, step)
  tab.press("escape")
  wait(2s)
  (tab.screen(), tab.stored(:local, game_key))
}

test "a tab that has missed a save takes each step as it would have if it had heard" {
  set_time_limit(120s)
  (step, elsewhere) = (each(Step.all), finished(each(1, 2)))
  expect outcome(step, elsewhere, is_heard: false) == outcome(step, elsewhere, is_heard: true)
}

test "calling back an animal that another tab has just called back leaves nothing to undo" {
  tab = open_game(saved: unplayed)
  press_buttons(tab, ["Pick up crab 1", mount("bottom-1")])
  save_elsewhere(tab, Attempt(1), is_heard: false)
  take_step(tab, :call_back)
  expect contents(tab, "bottom-1") == "empty" and tab.is_disabled("Undo")
}

test "a tab that has missed a save bookmarks what it shows, and saves nothing" {
  tab = open_game(saved: unplayed)
  tab.press("q")
  save_elsewhere(tab, finished(1), is_heard: false)
  saved = flush(tab)
  tab.press("b")
  expect flush(tab) == saved and tab.is_enabled("Undo")
  tab.press("a")
  expect tab.is_visible("All aboard")
  tab.press("r")
  expect contents(tab, "top-11") == "squid 3, bolted on" and tab.is_visible("3 waiting to board")
}

test "a pass that's earned while storage is full is saved by the next step that has room" {
  tab = open_game(saved: unplayed)
  tab.set_storage_full(true)
  press_keys(tab, "h h h h h h g")
  take_step(tab, :open)
  expect is_warned(tab) and tab.stored(:local, game_key) == unplayed

  tab.set_storage_full(false)
  take_step(tab, :turn)
  tab.reload()
  tab.press_in("All rides", "enter")
  expect tab.texts(css(".tile.passed b")) == ["1"]
}

fn is_warned(tab: BrowserTab) -> Bool { tab.is_visible(css("[role=alert]", text: unsaved)) }

test "a tab that couldn't save does so once there's room, though another has saved meanwhile" {
  (first, second) = (open_game(saved: unplayed), open_tab("/"))
  first.set_storage_full(true)
  pass(first)
  expect is_warned(first)

  first.set_storage_full(false)
  choose_by_keys(second, 2)
  pass(second)
  first.press("a")
  expect not is_warned(first)

  for tab in [first, second] {
    tab.reload()
    expect stars(tab) == "2 rides passed: 1 2"
    expect contents(tab, "middle-3") == "whale 6, bolted on"
      and contents(tab, "middle-7") == "whale 6"
  }
}

// The tab passes ride 3 and works on ride 1 with no room, and then another tab passes a ride.
test "once there's room, any step saves all of a tab's work, and keeps the other tab's" {
  set_time_limit(120s)
  (step, (other, is_heard)) = (each(Step.all), each((1, true), (2, true), (2, false), (3, false)))
  tab = open_game(saved: unplayed)
  tab.set_storage_full(true)
  choose_by_keys(tab, 3)
  pass(tab)
  choose_by_keys(tab, 1)
  press_buttons(tab, ["Pick up crab 1", mount("bottom-1")])
  press_keys(tab, "b q q ctrl+z")

  tab.set_storage_full(false)
  var elsewhere = Progress()
  elsewhere.remember_start(finished(other))
  tab.store(:local, game_key, json.encode(elsewhere), is_heard: is_heard)
  expect is_warned(tab)
  take_step(tab, step)
  expect not is_warned(tab)

  shown = board(tab)
  tab.reload()
  expect board(tab) == shown
  expect stars(tab)
    == if other == 3 { "1 ride passed, 1 gold: 3" } else { "2 rides passed, 1 gold: {other} 3" }
  for number in [3, max(other, 2)] {
    choose_by_keys(tab, number)
    expect tab.count(css(".start.ready")) == if number is 3 or number == other { 1 } else { 0 }
  }
}

test "a step that changes nothing still saves what had no room, and only then does the warning go" {
  tab = open_game(saved: unplayed)
  tab.set_storage_full(true)
  pass(tab)
  wait(1m)
  tab.press("g")
  expect is_warned(tab)

  tab.set_storage_full(false)
  tab.press("g")
  expect not is_warned(tab)
  tab.reload()
  expect stars(tab) == "1 ride passed: 1"
}

test "work that had no room is marked as unsaved through later play, until it's saved" {
  tab = open_game(saved: unplayed)
  tab.set_storage_full(true)
  tab.press("q")
  pass(tab)
  expect tab.is_visible(unsaved)

  tab.set_storage_full(false)
  tab.press("g")
  expect not tab.is_visible(unsaved)
}

// One area's keys and texts.
pub type Texts = List<(Text, Text?)>

pub fn texts_in(tab: BrowserTab, area: TabStorageArea) -> Texts {
  tab.stored_keys(area).map(name => (name, tab.stored(area, name)))
}

// What a killed browser would have if it last wrote its texts to disk now.
pub fn flush(tab: BrowserTab) -> (Texts, Texts) { (texts_in(tab, :local), texts_in(tab, :unsent)) }

// The page opens on what was flushed, as it does after a crash.
pub fn open_flushed(flushed: (Texts, Texts)) -> BrowserTab {
  tab = open_game(browser: "restarted")
  for (name, text) in flushed.0 { tab.store(:local, name, text, is_heard: false) }
  for (name, text) in flushed.1 { tab.store(:unsent, name, text, is_heard: false) }
  tab.reload()
  tab
}

// A moment later, Stet puts back `:unsent`, and nothing else.
pub fn put_back(tab: BrowserTab, killed: BrowserTab) {
  for (name, text) in texts_in(killed, :unsent) { tab.store(:unsent, name, text) }
}

test "every step outlasts a crash, however long ago the browser last wrote to disk" {
  set_time_limit(120s)
  (step, flushed_at) = (each(Step.all), each(0..3))
  killed = open_game(saved: `{"last_ride":3,"records":[{"ride":4,"has_passed":true}]}`)
  var flushes: List<(Texts, Texts)> = [([], [])]
  pass(killed)
  flushes.push(flush(killed))
  choose_by_keys(killed, 1)
  press_buttons(killed, ["Pick up crab 1", mount("bottom-1")])
  press_keys(killed, "b q q ctrl+z")
  flushes.push(flush(killed))
  take_step(killed, step)

  tab = open_flushed(flushes[flushed_at])
  put_back(tab, killed)
  expect board(tab) == board(killed) and not tab.has_text(css(".notice"), "another tab")
  expect stars(tab) == "2 rides passed: 3 4"

  // What was put back mustn't undo later play.
  tab.press("z")
  shown = board(tab)
  tab.reload()
  expect board(tab) == shown
}

test "a step that's taken before a crash's losses are put back costs no pass" {
  killed = open_game(saved: unplayed)
  flushed = flush(killed)
  pass(killed)
  tab = open_flushed(flushed)
  for _ in 0..each(1, 9) { tab.press("q") }
  put_back(tab, killed)
  tab.reload()
  expect stars(tab) == "1 ride passed: 1"
}

// As the page saved before it kept a spare. Players have such text, so leave it as it is.
const save_without_spare = `{"last_ride":12,"records":[{"ride":1,"seats":[`
  + `{"deck":"middle","mount":2},{"deck":"middle","mount":6},{"deck":"bottom","mount":10},`
  + `{"deck":"top","mount":10},{"deck":"bottom","mount":1},{"deck":"bottom","mount":7}],`
  + `"turns":[0,0,0],"has_passed":true},{"ride":3,"seats":[{"deck":"middle","mount":9},`
  + `{"deck":"top","mount":3},{"deck":"bottom","mount":3}],"turns":[0,0,0],"has_passed":true},`
  + `{"ride":12,"seats":[{"deck":"middle","mount":9},{"deck":"top","mount":3},`
  + `{"deck":"top","mount":6},{"deck":"bottom","mount":1},{"deck":"middle","mount":11},`
  + `null,null,null,null,null,null],"turns":[9,2,4],"has_passed":false}]}`

fn expect_half_seated_gala(tab: BrowserTab) {
  expect tab.texts(css(".brief .eyebrow, .queue h3")) == ["Ride 12", "6 waiting to board"]
  expect contents(tab, "top-0") == "whale 7" and contents(tab, "middle-1") == "squid 4"
  expect stars(tab) == "2 rides passed: 1 3"
}

test "a game that has no spare opens as it was left, and doesn't come back over later play" {
  tab = open_game(saved: save_without_spare)
  expect_half_seated_gala(tab)
  take_step(tab, :reset)
  for _ in 0..2 {
    tab.reload()
    expect tab.is_visible("8 waiting to board") and tab.is_disabled("Reset")
    expect stars(tab) == "2 rides passed: 1 3"
  }
}

test "a game that has no spare is given one as it opens, and so outlasts a crash" {
  killed = open_game(saved: save_without_spare)
  tab = open_flushed(([], []))
  put_back(tab, killed)
  expect_half_seated_gala(tab)
}

test "the spare doesn't undo what's played later in a tab that keeps none" {
  tab = open_game(saved: save_without_spare)
  take_step(tab, :reset)
  tab.store(:local, game_key, save_without_spare, is_heard: each(true, false))
  tab.reload()
  expect_half_seated_gala(tab)
}

// The other tab is in a browser of its own, so that it has seen none of this one's saves.
pub fn overwrite(tab: BrowserTab, other: BrowserTab, is_heard: Bool = true) {
  for area in [TabStorageArea.local, :unsent] {
    for (name, text) in texts_in(other, area) { tab.store(area, name, text, is_heard: is_heard) }
  }
}

test "a saved pass isn't lost to a tab that saves at the same moment, without having seen it" {
  (tab, other) = (open_game(saved: unplayed), open_game(saved: unplayed, browser: "other"))
  pass(tab)
  other.press("q")
  overwrite(tab, other)
  tab.reload()
  expect stars(tab) == "1 ride passed: 1"
}

test "when two tabs save at once, both tabs' passes are saved, where a crash can't take them" {
  set_time_limit(120s)
  (number, has_other_passed, is_heard) = (each(1, 2), each(false, true), each(true, false))
  (tab, other) = (open_game(saved: unplayed), open_game(saved: unplayed, browser: "other"))
  pass(tab)
  choose_by_keys(other, number)
  if has_other_passed { pass(other) } else { other.press("q") }
  overwrite(tab, other, is_heard: is_heard)

  // A tab that was frozen only finds out at its next step, which needn't be one that saves.
  if not is_heard { tab.press_in(mount("middle-6"), "enter") }

  restarted = open_flushed(([], []))
  put_back(restarted, tab)
  tab.reload()
  expected = if number == 2 and has_other_passed {
    "2 rides passed: 1 2"
  } else {
    "1 ride passed: 1"
  }

  expect stars(tab) == expected and stars(restarted) == expected
}

// Real tabs that save in the same millisecond can each have the last word on one of the copies.
test "a pass that a race has left in only one copy is soon in both" {
  (tab, other) = (open_game(saved: unplayed), open_game(saved: unplayed, browser: "other"))
  pass(tab)
  other.press("q")
  area = each(TabStorageArea.local, :unsent)
  for (name, text) in texts_in(other, area) { tab.store(area, name, text) }
  wait(1s)
  alone = open_flushed(if area == :local { (flush(tab).0, []) } else { ([], flush(tab).1) })
  expect stars(alone) == "1 ride passed: 1"
}

const unreadable = "Your saved game couldn't be read, so this is a new one."

// Whether the message shows, in an element that a screen reader announces.
fn is_told(tab: BrowserTab) -> Bool { tab.texts(role(:alert)).has(unreadable) }

test "a player whose saved game can't be read is told, until they turn a deck" {
  tab = open_game(saved: "\{oops")
  expect is_told(tab) and tab.texts(css(".brief .eyebrow")) == ["Ride 1"]
  tab.press("q")
  expect not is_told(tab) and tab.stored(:local, "sea-carousel.unread") == "\{oops"
  tab.reload()
  expect not is_told(tab) and contents(tab, "top-11") == "squid 3, bolted on"
  expect not is_told(open_tab("/", browser: "new player"))
}

const unreadable_games = ["", "null", "[]", `{"records":7}`, `{"records":[{"ride":1,"has_pa`]

test "whatever can't be read is told of until the first step, even one that has no room" {
  set_time_limit(120s)
  (text, step) = (each(unreadable_games), each(Step.turn, :hint, :start, :open))
  tab = open_game(saved: text)
  tab.reload()
  expect is_told(tab) and tab.stored(:local, game_key) == text

  tab.set_storage_full(step == :hint)
  take_step(tab, step)
  expect not is_told(tab)
  tab.set_storage_full(false)
  take_step(tab, :turn)
  tab.reload()
  expect not is_told(tab) and tab.stored(:local, "sea-carousel.unread") == text
}

test "a game that can be read in part isn't called unreadable" {
  expect not is_told(
    open_game(saved: each(damaged_games).replace("?", "[[]]").replace("CRAB", crab_aboard))
  )
}

test "a game whose text is spoiled is taken from the spare, and isn't called new" {
  tab = open_game(saved: save_without_spare)
  tab.store(:local, game_key, "\{oops", is_heard: false)
  tab.reload()
  expect not is_told(tab) and tab.stored(:local, "sea-carousel.unread") == "\{oops"
  expect_half_seated_gala(tab)
}

// Each copy is opened alone too, since either would hide the other's loss.
test "a game with all 999 rides passed keeps them through a turn, a start and a reload" {
  set_time_limit(120s)
  records = List.filled_by(999, i => `{"has_passed":true,"ride":` + "{i + 1}}")
  tab = open_game(saved: `{"last_ride":7,"records":[` + records.join(",") + "]}")
  press_keys(tab, "q g")
  (texts, spare) = flush(tab)
  tab.reload()
  reopened = match each(0..3) {
    0 => tab
    1 => open_flushed((texts, []))
    else => open_flushed(([], spare))
  }

  reopened.press_in("All rides", "enter")
  expect reopened.texts(css(".tally, .brief .eyebrow")) == ["Ride 7 · Passed", "999 rides passed"]
}
