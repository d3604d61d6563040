import test_tabs { css, open_tab }
import ./player { contents, is_holding, mount, notice, open_game, press_keys, readings, seat, wide }

with test_tabs

test "an animal boards, moves to another deck, and is called back" {
  tab = open_tab("/")
  expect tab.is_visible("3 waiting to board")
  seat(tab, "whale 6", "top-0")
  expect tab.name_of(mount("top-0")) == "Top deck, 12 o’clock: whale 6"
  expect notice(tab) == "Seated whale 6 on the top deck at 12 o’clock."
  expect tab.is_visible("2 waiting to board")

  tab.click(mount("top-0"))
  tab.click(mount("bottom-3"))
  expect contents(tab, "top-0") == "empty" and contents(tab, "bottom-3") == "whale 6"
  expect tab.texts(css(".rider.bottom .whale")) == ["6"]

  tab.click("Call back whale 6")
  expect contents(tab, "bottom-3") == "empty" and tab.is_visible("3 waiting to board")
}

test "two animals that want one mount trade places" {
  tab = open_tab("/")
  seat(tab, "whale 6", "top-0")
  seat(tab, "crab 1", "top-3")
  tab.click(mount("top-0"))
  tab.click(mount("top-3"))
  expect contents(tab, "top-0") == "crab 1" and contents(tab, "top-3") == "whale 6"
  seat(tab, "squid 3", "top-3")
  expect contents(tab, "top-3") == "squid 3" and tab.is_visible("Pick up whale 6")
}

test "a bolted animal can't be picked up or pushed off, and the other stays in hand" {
  tab = open_tab("/")
  tab.click(mount("middle-2"))
  expect notice(tab) == "That animal is bolted on. It only moves when its deck turns."
  seat(tab, "crab 1", "middle-2")
  expect contents(tab, "middle-2") == "whale 6, bolted on"
  tab.click(mount("middle-3"))
  expect contents(tab, "middle-3") == "crab 1"
}

test "a second press lets go, and then a mount asks for an animal" {
  tab = open_tab("/")
  tab.click("Pick up crab 1")
  seat(tab, "crab 1", "top-0")
  expect contents(tab, "top-0") == "empty"
  expect notice(tab) == "Pick up an animal first, and then choose its mount."
}

test "the keys reach a mount, seat an animal and send it back" {
  tab = open_tab("/")
  tab.press_in("Pick up squid 3", "enter")
  tab.press_in(mount("top-0"), "up")
  press_keys(tab, "left down down down right right enter")
  expect contents(tab, "bottom-1") == "squid 3" and tab.is_focused(mount("bottom-1"))
  tab.press("delete")
  expect contents(tab, "bottom-1") == "empty"
}

test "Space seats an animal, and Backspace sends it back unless it's bolted on" {
  tab = open_game(device: wide)
  tab.click("Pick up crab 1")
  tab.press_in(mount("bottom-1"), "space")
  expect contents(tab, "bottom-1") == "crab 1"
  tab.press("backspace")
  expect notice(tab) == "Sent crab 1 back to the queue."
  tab.press_in(mount("bottom-7"), "backspace")
  expect notice(tab) == "That animal is bolted on. It only moves when its deck turns."
  expect readings(tab) == ["Off by 4.20", "Off by 9.86"]
}

test "another tab's move on this ride takes the animal out of hand, and the page says why" {
  tab = open_game(device: wide)
  tab.click("Pick up crab 1")
  expect is_holding(tab)
  open_tab("/").press("q")
  expect notice(tab) == "This ride was changed in another tab." and not is_holding(tab)
  expect readings(tab) == ["Off by 5.71", "Off by 14.01"]
}
