// Two tabs that save at the same moment.
import test_tabs { TabStorageArea, wait }
import ../player { choose_by_keys, mount, open_game, pass, stars, unplayed }
import ./disk { Disk, flush, open_flushed, overwrite, overwrite_area, put_back }

with test_tabs

test "a saved pass isn't lost to a tab that saves at the same moment, without having seen it" {
  (tab, other) = (open_game(saved: unplayed), open_game(saved: unplayed, browser: "other"))
  pass(tab)
  other.press("q")
  overwrite(tab, other)
  tab.reload()
  expect stars(tab) == "1 ride passed: 1"
}

test "when two tabs save at once, both tabs' passes are saved, where a crash can't take them" {
  set_time_limit(120s)
  (number, has_other_passed, is_heard) = (each(1, 2), each(false, true), each(true, false))
  (tab, other) = (open_game(saved: unplayed), open_game(saved: unplayed, browser: "other"))
  pass(tab)
  choose_by_keys(other, number)
  if has_other_passed { pass(other) } else { other.press("q") }
  overwrite(tab, other, is_heard: is_heard)

  // A tab that was frozen only finds out at its next step, which needn't be one that saves.
  if not is_heard { tab.press_in(mount("middle-6"), "enter") }

  restarted = open_flushed(Disk {})
  put_back(restarted, tab)
  tab.reload()
  expected = if number == 2 and has_other_passed {
    "2 rides passed: 1 2"
  } else {
    "1 ride passed: 1"
  }

  expect stars(tab) == expected and stars(restarted) == expected
}

// Real tabs that save in the same millisecond can each have the last word on one of the copies.
test "a pass that a race has left in only one copy is soon in both" {
  (tab, other) = (open_game(saved: unplayed), open_game(saved: unplayed, browser: "other"))
  pass(tab)
  other.press("q")
  area = each(TabStorageArea.local, :unsent)
  overwrite_area(tab, other, area)
  wait(1s)
  alone = open_flushed(flush(tab).only(area))
  expect stars(alone) == "1 ride passed: 1"
}
