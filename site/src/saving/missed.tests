// A tab that hasn't heard of another's save.
import json
import test_tabs { BrowserTab, wait }
import ../attempt { Attempt, finished }
import ../player { choose_by_keys, contents, game_key, mount, open_game, press_buttons, unplayed }
import ../progress { Progress }
import ./disk { flush }
import ./steps { Step, allow_every_step, take_step }

with test_tabs

// A tab misses a save if it's frozen at the time, or if it saves too before the news arrives.
fn save_elsewhere(tab: BrowserTab, attempt: Attempt, is_heard: Bool) {
  var saved = json.decode<Progress>(tab.stored(:local, game_key) else panic("nothing is saved"))
  saved.remember(attempt)
  tab.store(:local, game_key, json.encode(saved), is_heard: is_heard)
}

test "a move stays made in a tab that has missed another's work on another ride" {
  tab = open_game(saved: unplayed)
  save_elsewhere(tab, Attempt(2), is_heard: false)
  tab.press("a")
  expect contents(tab, "middle-3") == "whale 6, bolted on" and tab.is_enabled("Undo")
}

test "an arrow's turn stays made in a tab that has missed a move on another ride, and so does that" {
  tab = open_game(saved: unplayed)
  save_elsewhere(tab, Attempt(2).after(:turn(:top, 1)), is_heard: false)
  take_step(tab, :arrow)
  wait(2s)
  expect contents(tab, "middle-3") == "whale 6, bolted on" and tab.is_enabled("Undo")
  choose_by_keys(tab, 2)
  expect contents(tab, "top-1") == "crab 2, bolted on"
}

test "opening a ride doesn't erase the work that this tab has missed on it" {
  tab = open_game(saved: unplayed)
  save_elsewhere(tab, finished(2), is_heard: false)
  choose_by_keys(tab, 2)
  tab.reload()
  expect tab.is_visible("All aboard")
}

// What's shown and what's saved, if a step on ride 1 follows another tab's work.
fn outcome(step: Step, elsewhere: Attempt, is_heard: Bool) -> (Text, Text?) {
  tab = open_game(saved: unplayed, browser: "{is_heard}")
  allow_every_step(tab)
  save_elsewhere(tab, elsewhere, is_heard)
  take_step(tab, step)
  tab.press("escape")
  wait(2s)
  (tab.screen(), tab.stored(:local, game_key))
}

test "a tab that has missed a save takes each step as it would have if it had heard" {
  set_time_limit(120s)
  (step, elsewhere) = (each(Step.all), finished(each(1, 2)))
  expect outcome(step, elsewhere, is_heard: false) == outcome(step, elsewhere, is_heard: true)
}

test "calling back an animal that another tab has just called back leaves nothing to undo" {
  tab = open_game(saved: unplayed)
  press_buttons(tab, ["Pick up crab 1", mount("bottom-1")])
  save_elsewhere(tab, Attempt(1), is_heard: false)
  take_step(tab, :call_back)
  expect contents(tab, "bottom-1") == "empty" and tab.is_disabled("Undo")
}

test "a tab that has missed a save bookmarks what it shows, and saves nothing" {
  tab = open_game(saved: unplayed)
  tab.press("q")
  save_elsewhere(tab, finished(1), is_heard: false)
  saved = flush(tab)
  tab.press("b")
  expect flush(tab) == saved and tab.is_enabled("Undo")
  tab.press("a")
  expect tab.is_visible("All aboard")
  tab.press("r")
  expect contents(tab, "top-11") == "squid 3, bolted on" and tab.is_visible("3 waiting to board")
}
