import test_tabs { css, open_tab, wait }
import ./player {
  choose_by_keys, choose_by_mouse, contents, mount, open_game, press_keys, seat, solve_first_ride,
  ticket, verdict, wide,
}

with test_tabs

test "each deck's keys turn that deck, both ways" {
  tab = open_tab("/")
  press_keys(tab, "q q w s s a z z z x")
  expect contents(tab, "top-11") == "squid 3, bolted on"
  expect contents(tab, "middle-1") == "whale 6, bolted on"
  expect contents(tab, "bottom-9") == "crab 1, bolted on"
}

test "moves are undone and redone, and a refused one isn't a step" {
  tab = open_tab("/")
  expect tab.is_disabled("Undo") and tab.is_disabled("Redo") and tab.is_disabled("Reset")
  seat(tab, "crab 1", "top-3")
  tab.press("q")
  seat(tab, "whale 6", "middle-2")
  tab.press("ctrl+z")
  expect contents(tab, "top-3") == "crab 1" and contents(tab, "bottom-7") == "crab 1, bolted on"
  tab.click("Undo")
  expect contents(tab, "top-3") == "empty" and tab.is_disabled("Undo")
  tab.press("ctrl+shift+z")
  tab.click("Redo")
  tab.reload()
  expect contents(tab, "top-4") == "crab 1"
}

test "a reset withdraws the pass, and can be undone" {
  tab = open_tab("/")
  solve_first_ride(tab)
  tab.press("g")
  expect tab.is_visible("Next ride")
  tab.click("Reset")
  expect tab.is_visible("3 waiting to board") and verdict(tab) == ""
  tab.click("Undo")
  expect tab.is_visible("All aboard")
}

test "Undo reaches neither into another ride nor over another tab's work" {
  (first, second) = (open_tab("/"), open_tab("/"))
  first.press("q")
  expect first.is_enabled("Undo")
  second.press("a")
  expect first.is_disabled("Undo")
  choose_by_mouse(second, 2)
  expect second.is_disabled("Undo")
}

test "Escape lets go of an animal" {
  tab = open_tab("/")
  tab.click("Pick up crab 1")
  tab.press("escape")
  tab.click(mount("top-3"))
  expect contents(tab, "top-3") == "empty"
}

test "Escape stops the ride spinning, and leaves the verdict and the ticket" {
  tab = open_game(device: wide)
  choose_by_keys(tab, 3)
  press_keys(tab, "q q q s s s s g")
  wait(1s)
  expect tab.count(css(".spinning")) == 1
  tab.press("escape")
  expect tab.count(css(".spinning")) == 0
  expect verdict(tab) == "Passed: no sideways pull, and no rocking." and ticket(tab) == "gold star"
}

test "the keys don't reach the decks through the help" {
  tab = open_tab("/")
  tab.press("?")
  expect tab.is_visible("Playing by keyboard")
  tab.press("q")
  tab.press("escape")
  expect tab.count(css("dialog")) == 0 and contents(tab, "top-10") == "squid 3, bolted on"
}
