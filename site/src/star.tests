// Which star a ride earns, and that it keeps it.
import test_tabs { BrowserTab, TabStorageArea, css, open_tab, wait }
import ./player {
  choose_by_keys, game_key, notice, on_ride, open_game, pass, press_keys, says_helped, stars,
  ticket, tile, unplayed,
}
import ./saving/disk { flush, open_flushed, overwrite, overwrite_area, put_back }

with test_tabs

fn solve_third(tab: BrowserTab) { press_keys(tab, "q q q s s s s") }

// Starts the ride, and gives the star on its ticket.
fn start(tab: BrowserTab) -> Text {
  tab.press_in("Start the ride", "enter")
  ticket(tab)
}

fn reset(tab: BrowserTab) { tab.press_in("Reset", "enter") }

test "a ride that's solved alone earns gold, though Hint has said that it's balanced" {
  tab = open_game(saved: on_ride(3))
  solve_third(tab)
  tab.press("h")
  expect notice(tab) == "It’s balanced. Start the ride!" and not says_helped(tab)
  expect start(tab) == "gold star" and stars(tab) == "1 ride passed, 1 gold: 3"
}

test "one clue makes it silver, after a reload too, and Reset gives another try for gold" {
  tab = open_game(saved: on_ride(3))
  tab.press("h")
  expect notice(tab) == "Clue: try turning the top deck. Aim for 4.00 toward 3 o'clock."
  tab.press("a")
  expect tab.is_visible(css(".aim")) and tab.is_visible("Hint")
  tab.reload()
  expect not tab.is_visible(css(".aim")) and says_helped(tab)

  tab.press("s")
  solve_third(tab)
  expect start(tab) == "silver star" and stars(tab) == "1 ride passed: 3"
  reset(tab)
  solve_third(tab)
  expect start(tab) == "gold star" and stars(tab) == "1 ride passed, 1 gold: 3"
}

test "hinted moves can't be carried past a Reset by a bookmark, whichever tab resets" {
  (tab, other) = (open_game(saved: unplayed), open_tab("/"))
  for _ in 0..6 { tab.press("h") }
  tab.press("b")
  reset([tab, other][each(0, 1)])
  expect not says_helped(tab)
  tab.press("r")
  expect start(tab) == "silver star" and start(other) == "silver star"
  tab.reload()
  expect start(tab) == "silver star" and stars(tab) == "1 ride passed: 1"
}

test "Go back doesn't take back a clue, but after a Reset an earlier bookmark can earn gold" {
  tab = open_game(saved: on_ride(3))
  press_keys(tab, "q q q b h h r")
  expect notice(tab) == "Back at your bookmark." and tab.is_visible(css(".aim"))
  for _ in 0..4 { tab.press("s") }
  expect start(tab) == "silver star"

  reset(tab)
  press_keys(tab, "r s s s s")
  wait(2s)
  tab.reload()
  expect start(tab) == "gold star"
}

test "hinted moves can't be carried past a Reset by Undo or Redo" {
  tab = open_game(saved: unplayed)
  for _ in 0..6 { tab.press("h") }
  reset(tab)
  tab.press_in("Undo", "enter")
  expect start(tab) == "silver star"

  while tab.is_enabled("Undo") { tab.press("ctrl+z") }
  expect says_helped(tab)
  reset(tab)
  expect not says_helped(tab) and tab.is_disabled("Redo")
}

test "a gold star outlasts a silver pass and a crash, and so does the help" {
  killed = open_game(saved: on_ride(3))
  var flushes = [flush(killed), flush(killed)]
  solve_third(killed)
  expect start(killed) == "gold star"
  flushes[1] = flush(killed)
  reset(killed)
  pass(killed)
  expect ticket(killed) == "silver star" and stars(killed) == "1 ride passed, 1 gold: 3"

  tab = open_flushed(flushes[each(0, 1)])
  put_back(tab, killed)
  expect stars(tab) == "1 ride passed, 1 gold: 3" and says_helped(tab)
}

// As the page saved before there was gold. Players have such text, so leave it as it is.
const save_without_gold = `{"last_ride":3,"records":[{"ride":1,"seats":[`
  + `{"deck":"middle","mount":2},{"deck":"middle","mount":6},{"deck":"bottom","mount":10},`
  + `{"deck":"top","mount":10},{"deck":"bottom","mount":1},{"deck":"bottom","mount":7}],`
  + `"turns":[0,0,0],"has_passed":true},{"ride":3,"seats":[{"deck":"middle","mount":9},`
  + `{"deck":"top","mount":3},{"deck":"bottom","mount":3}],"turns":[5,0,8],"has_passed":false}]}`

test "an earlier version's pass is silver, and only a ride that it left untouched can earn gold" {
  tab = open_game(saved: save_without_gold)
  expect stars(tab) == "1 ride passed: 1"
  choose_by_keys(tab, 1)
  expect says_helped(tab) and start(tab) == "silver star"
  choose_by_keys(tab, 3)
  solve_third(tab)
  expect start(tab) == "gold star" and stars(tab) == "2 rides passed, 1 gold: 1 3"

  tab.press_in("All rides", "enter")
  expect tab.texts(css(".tile .award")) == ["silver star", "gold star"]
  expect [1, 2, 3].map(number => tab.name_of(tile(number))) == [
    "Ride 1: Opposite Numbers, passed, silver star",
    "Ride 2: Three’s Company",
    "Ride 3: Whale Sandwich, passed, gold star",
  ]
}

test "a clue counts in a tab that has missed its save" {
  (first, second) = (open_game(saved: on_ride(3), browser: "other"), open_game(saved: on_ride(3)))
  first.press("h")
  overwrite(second, first, is_heard: false)
  solve_third(second)
  expect start(second) == "silver star"
  overwrite(first, second)
  for tab in [first, second] { expect stars(tab) == "1 ride passed: 3" }
}

test "a gold star that a race has turned silver in either copy, or in both, is soon gold in each" {
  set_time_limit(120s)
  (tab, other) = (open_game(saved: on_ride(3)), open_game(saved: on_ride(3), browser: "other"))
  solve_third(tab)
  expect start(tab) == "gold star"
  pass(other)
  area = each(TabStorageArea.local, :unsent)
  if each(false, true) { overwrite(tab, other, is_heard: false) }
  overwrite_area(tab, other, area)
  tab.press("ctrl+shift+z")
  wait(1s)
  alone = open_flushed(flush(tab).only(area))
  expect stars(alone) == "1 ride passed, 1 gold: 3"
}

test "bad seats cost a ride neither its gold nor its help, and there's no gold without a pass" {
  tab = open_game(
    saved: `{"records":[{"ride":1,"seats":7,"has_passed":true,"is_gold":true,"is_helped":true},`
      + `{"ride":2,"is_gold":true}]}`
  )
  expect stars(tab) == "1 ride passed, 1 gold: 1" and says_helped(tab)
}

test "a clue isn't lost to a tab that saves at the same moment, without having seen it" {
  (tab, other) = (open_game(saved: on_ride(3)), open_game(saved: on_ride(3), browser: "other"))
  for _ in 0..each(0, 2) {
    tab.press("h")
    reset(tab)
  }

  tab.press("h")
  solve_third(other)
  overwrite(tab, other)
  overwrite(other, tab)
  tab.reload()
  expect start(tab) == "silver star" and start(other) == "silver star"
}

test "a tab whose moves had no room keeps them, and takes another tab's clue too" {
  (tab, other) = (open_game(saved: on_ride(3)), open_tab("/"))
  tab.set_storage_full(true)
  solve_third(tab)
  tab.set_storage_full(false)
  other.press("h")
  expect start(tab) == "silver star" and says_helped(other)
}

test "a Reset that had no room still begins an unhelped try" {
  tab = open_game(saved: on_ride(3))
  tab.press("h")
  tab.set_storage_full(true)
  reset(tab)
  solve_third(tab)
  tab.set_storage_full(false)
  expect start(tab) == "gold star"
}

test "hinted moves that had no room stay helped, though another tab has pressed Reset" {
  (tab, other) = (open_game(saved: on_ride(3)), open_tab("/"))
  tab.press("h")
  tab.set_storage_full(true)
  pass(tab)
  tab.set_storage_full(false)
  reset(other)
  expect start(tab) == "silver star" and start(other) == "silver star"
}

test "a tab that has missed a Reset and a new clue drops its own" {
  (tab, other) = (open_game(saved: on_ride(3)), open_game(saved: on_ride(3), browser: "other"))
  tab.press("h")
  overwrite(other, tab)
  reset(other)
  other.press("h")
  overwrite(tab, other)
  expect says_helped(tab) and not tab.is_visible(css(".aim")) and tab.is_visible("Hint")
}

test "moves that are made before a crash's losses are put back don't take a clue back" {
  killed = open_game(saved: on_ride(3))
  flushed = flush(killed)
  killed.press("h")
  tab = open_flushed(flushed)
  solve_third(tab)
  put_back(tab, killed)
  expect start(tab) == "silver star"
}

// After a rollback, the earlier version writes both copies without the fields that it doesn't
// know. This tab doesn't hear of it, as if it had been closed.
test "an earlier version's save neither turns a gold star silver nor takes a clue back" {
  tab = open_game(saved: on_ride(3))
  solve_third(tab)
  expect start(tab) == "gold star"
  reset(tab)
  tab.press("h")

  stripped = save_without_gold.replace("false", "true")
  tab.store(:local, game_key, stripped, is_heard: false)
  tab.store(:local, "sea-carousel-count", "99", is_heard: false)
  tab.store(:unsent, "sea-carousel-spare", `{"count":99,"game":` + stripped + "}", is_heard: false)
  reopened = open_flushed(flush(tab))
  expect stars(reopened) == "2 rides passed, 1 gold: 1 3" and says_helped(reopened)

  reset(reopened)
  reopened.reload()
  expect not says_helped(reopened)
}
