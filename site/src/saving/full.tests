// Play while storage is full, and once there's room again.
import json
import test_tabs { BrowserTab, css, open_tab, wait }
import ../attempt { finished }
import ../player {
  board, choose_by_keys, contents, game_key, open_game, pass, press_keys, stars, unplayed, unsaved,
}
import ../progress { Progress }
import ./steps { Step, allow_every_step, take_step }

with test_tabs

fn is_warned(tab: BrowserTab) -> Bool { tab.is_visible(css("[role=alert]", text: unsaved)) }

test "a pass that's earned while storage is full is saved by the next step that has room" {
  tab = open_game(saved: unplayed)
  tab.set_storage_full(true)
  press_keys(tab, "h h h h h h g")
  take_step(tab, :open)
  expect is_warned(tab) and tab.stored(:local, game_key) == unplayed

  tab.set_storage_full(false)
  take_step(tab, :turn)
  tab.reload()
  tab.press_in("All rides", "enter")
  expect tab.texts(css(".tile.passed b")) == ["1"]
}

test "a tab that couldn't save does so once there's room, though another has saved meanwhile" {
  (first, second) = (open_game(saved: unplayed), open_tab("/"))
  first.set_storage_full(true)
  pass(first)
  expect is_warned(first)

  first.set_storage_full(false)
  choose_by_keys(second, 2)
  pass(second)
  first.press("a")
  expect not is_warned(first)

  for tab in [first, second] {
    tab.reload()
    expect stars(tab) == "2 rides passed: 1 2"
    expect contents(tab, "middle-3") == "whale 6, bolted on"
      and contents(tab, "middle-7") == "whale 6"
  }
}

// The tab passes ride 3 and works on ride 1 with no room, and then another tab passes a ride.
test "once there's room, any step saves all of a tab's work, and keeps the other tab's" {
  set_time_limit(120s)
  (step, (other, is_heard)) = (each(Step.all), each((1, true), (2, true), (2, false), (3, false)))
  tab = open_game(saved: unplayed)
  tab.set_storage_full(true)
  choose_by_keys(tab, 3)
  pass(tab)
  choose_by_keys(tab, 1)
  allow_every_step(tab)

  tab.set_storage_full(false)
  var elsewhere = Progress()
  elsewhere.remember_start(finished(other))
  tab.store(:local, game_key, json.encode(elsewhere), is_heard: is_heard)
  expect is_warned(tab)
  take_step(tab, step)
  expect not is_warned(tab)

  shown = board(tab)
  tab.reload()
  expect board(tab) == shown
  expect stars(tab)
    == if other == 3 { "1 ride passed, 1 gold: 3" } else { "2 rides passed, 1 gold: {other} 3" }
  for number in [3, max(other, 2)] {
    choose_by_keys(tab, number)
    expect tab.count(css(".start.ready")) == if number is 3 or number == other { 1 } else { 0 }
  }
}

test "a step that changes nothing still saves what had no room, and only then does the warning go" {
  tab = open_game(saved: unplayed)
  tab.set_storage_full(true)
  pass(tab)
  wait(1m)
  tab.press("g")
  expect is_warned(tab)

  tab.set_storage_full(false)
  tab.press("g")
  expect not is_warned(tab)
  tab.reload()
  expect stars(tab) == "1 ride passed: 1"
}

test "work that had no room is marked as unsaved through later play, until it's saved" {
  tab = open_game(saved: unplayed)
  tab.set_storage_full(true)
  tab.press("q")
  pass(tab)
  expect tab.is_visible(unsaved)

  tab.set_storage_full(false)
  tab.press("g")
  expect not tab.is_visible(unsaved)
}
