// Bookmark and Go back, as a player meets them. game.tests has them in its model too.
import test_tabs { BrowserTab, css, open_tab }
import ./player {
  choose_by_keys, contents, mount, notice, on_ride, open_game, press_buttons, press_keys, pulls,
  readings, says_helped, stars, verdict, wide,
}

with test_tabs

// Ride 3's chains, once its top deck has gone three steps clockwise.
const top_turned: List<Text> = ["Off by 13.86", "Off by 27.71"]

test "Go back is disabled until there's a bookmark and a change, and Bookmark isn't a step" {
  tab = open_game(saved: on_ride(3), device: wide)
  before = tab.screen()
  tab.press("r")
  expect tab.is_disabled("Go back") and tab.screen() == before
  tab.click("Bookmark")
  expect notice(tab) == "Bookmarked." and tab.is_disabled("Go back") and tab.is_disabled("Undo")
  tab.press("q")
  expect tab.is_enabled("Go back") and tab.is_enabled("Undo")
}

test "Go back turns every deck back, in one step for Undo" {
  tab = open_game(saved: on_ride(3), device: wide)
  press_keys(tab, "q q q b a a x")
  expect readings(tab) == ["Off by 15.59", "Off by 31.53"]
  tab.click("Go back")
  expect notice(tab) == "Back at your bookmark." and readings(tab) == top_turned
  expect pulls(tab)[3] == "Top and bottom match" and tab.is_disabled("Go back")
  tab.press("ctrl+z")
  expect readings(tab) == ["Off by 15.59", "Off by 31.53"]
  tab.press("r")
  expect readings(tab) == top_turned
}

test "Go back reaches past a Reset and is saved, but a reload drops the bookmark" {
  tab = open_game(saved: on_ride(1), device: wide)
  press_buttons(tab, ["Pick up whale 6", mount("middle-8")])
  tab.press("b")
  press_buttons(tab, ["Reset", "Go back"])
  expect contents(tab, "middle-8") == "whale 6" and tab.is_visible("2 waiting to board")
  expect readings(tab) == ["Off by 3.16", "Off by 9.06"]
  tab.reload()
  expect contents(tab, "middle-8") == "whale 6"
  press_buttons(tab, ["Call back whale 6"])
  expect tab.is_disabled("Go back")
}

test "Go back withdraws the verdict and can earn gold, and Bookmark leaves the ticket" {
  tab = open_game(saved: on_ride(1), device: wide)
  press_buttons(tab, ["Pick up whale 6", mount("middle-8"), "Pick up squid 3", mount("top-4")])
  press_buttons(tab, ["Pick up crab 1", mount("bottom-1"), "Bookmark"])
  press_buttons(tab, [mount("top-4"), mount("bottom-1"), "Start the ride"])
  expect readings(tab) == ["Off by 2.83", "Off by 6.32"] and verdict(tab).starts_with("Failed")
  press_buttons(tab, ["Go back"])
  expect verdict(tab) == "" and readings(tab) == ["Closed", "Closed"]
  press_buttons(tab, ["Start the ride"])
  expect stars(tab) == "1 ride passed, 1 gold: 1"
  press_buttons(tab, ["Bookmark"])
  expect notice(tab) == "Bookmarked." and tab.is_visible("Smooth sailing!")
}

test "a new bookmark replaces the old, and opening a ride drops it only if that's another" {
  tab = open_game(saved: on_ride(3), device: wide)
  press_keys(tab, "b q q q b")
  press_buttons(tab, ["Reset", "Go back"])
  expect readings(tab) == top_turned
  tab.press("a")
  choose_by_keys(tab, 3)
  press_buttons(tab, ["Go back"])
  expect readings(tab) == top_turned

  for number in [1, 3] { choose_by_keys(tab, number) }
  tab.press("a")
  expect tab.is_disabled("Go back")
}

test "a bookmark belongs to its tab, and outlasts another's Reset" {
  (first, second) = (open_game(saved: on_ride(3), device: wide), open_tab("/"))
  press_keys(first, "q q q b")
  press_buttons(second, ["Reset"])
  expect [first, second].all(tab => readings(tab) == ["Off by 13.54", "Off by 28.51"])
  expect second.is_disabled("Go back")
  press_buttons(first, ["Go back"])
  expect [first, second].all(tab => readings(tab) == top_turned)
}

test "Bookmark leaves an animal in hand and a clue's move on offer, and Go back takes both" {
  tab = open_game(saved: on_ride(1), device: wide)
  tab.press("h")
  press_buttons(tab, ["Pick up crab 1", "Bookmark"])
  press_keys(tab, "b r")
  held = css(`.place[aria-pressed="true"]`)
  expect notice(tab) == "Bookmarked." and tab.count(held) == 1 and tab.is_visible("Show me")

  press_keys(tab, "q h")
  press_buttons(tab, ["Pick up crab 1"])
  expect tab.count(held) == 1 and tab.is_visible("Show me")
  tab.press("r")
  expect notice(tab) == "Back at your bookmark." and tab.count(held) == 0 and tab.is_visible("Hint")
}

test "the page still says that it's helped, straight after Go back to a bookmark from before the clue" {
  tab = open_game(device: wide)
  choose_by_keys(tab, 3)
  press_keys(tab, "q b a h r")
  expect readings(tab) == ["Off by 14.42", "Off by 30.20"] and says_helped(tab)
}

test "Bookmark leaves the ride spinning, and the browser's key for a reload isn't Go back" {
  tab = open_game(saved: on_ride(3), device: wide)
  press_keys(tab, "g b")
  expect tab.count(css(".spinning")) == 1
  press_keys(tab, "q ctrl+r")
  expect tab.is_enabled("Go back")
}

test "the help tells of the bookmark and its keys" {
  tab = open_game(device: wide)
  tab.press("?")
  for phrase in ["Bookmark (B)", "Go back (R)"] { expect tab.has_text(css(".help"), phrase) }
}
