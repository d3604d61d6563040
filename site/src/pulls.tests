import test_tabs { css, wait }
import ./player {
  Device, choose_by_mouse, mount, open_game, press_keys, pulls, readings, tip_of, wide,
}

with test_tabs

test "the readings follow the decks as they turn" {
  tab = open_game(device: wide)
  choose_by_mouse(tab, 3)
  expect pulls(tab) == [
    "4.00 toward 8 o'clock",
    "8.00 toward 9 o'clock",
    "4.00 toward 11 o'clock",
    "Top and bottom differ by 5.66",
  ]

  for _ in 0..3 { tab.press("q") }
  expect pulls(tab)[3] == "Top and bottom match" and not readings(tab).has("Closed")
  for _ in 0..4 { tab.press("s") }
  expect pulls(tab)[1] == "8.00 toward 5 o'clock" and readings(tab) == ["Closed", "Closed"]
}

test "the readings follow an animal, and a near miss is still a pull" {
  tab = open_game(device: wide)
  choose_by_mouse(tab, 8)
  expect pulls(tab) == ["No pull", "6.93 toward 12 o'clock", "No pull", "Top and bottom match"]
  expect tab.count(css(".compass .still")) == 2 and tab.count(css(".compass .arrow")) == 1

  for target in [css(".place:first-child"), mount("middle-6")] { tab.click(target) }
  expect pulls(tab)[1] == "0.07 toward 6 o'clock"
  for target in [mount("middle-6"), mount("middle-2")] { tab.click(target) }
  expect pulls(tab)[1] == "12.06 between 1 and 2 o'clock"
}

test "the panel previews a move as the chains do, and says so" {
  tab = open_game(device: wide)
  tab.click("Pick up squid 3")
  tab.hover(mount("top-4"))
  expect pulls(tab)[0] == "No pull" and tab.is_visible("Would be")
  tab.hover(css("h1"))
  expect pulls(tab)[0] == "3.00 toward 10 o'clock" and not tab.is_visible("Would be")
}

// Ride 1 starts with a 3 on top at 10 o'clock, a 6 in the middle at 2, and a 1 on the bottom at 7.
test "the arrows are to one scale, whatever their decks' heights, and turn with them" {
  tab = open_game(device: wide)
  tab.press("a")
  wait(1s)
  for (deck, tip) in [
    ("top", vec2(-21.7, -12.5)), ("middle", vec2(50.0, 0.0)), ("bottom", vec2(-4.2, 7.2)),
  ] {
    expect (tip_of(tab, ".compass .{deck}") - tip).length() < 0.1
  }

  expect tab.count(css(`.compass .shaft[d^="M0.0 0.0 "]`)) == 3
}

test "where all three arrows point one way, each is narrower than those painted before it" {
  tab = open_game(device: wide)
  choose_by_mouse(tab, 3)
  press_keys(tab, "q x x")
  wait(1s)
  expect pulls(tab)[..3].all(reading => reading.ends_with("toward 9 o'clock"))
  heads = tab.bounding_boxes(css(".compass .head")).map(box => box.height)
  expect heads[0] > heads[1] + 4.0 and heads[1] > heads[2] + 4.0
}

// Three hints leave ride 12's top deck pulling between two hours, so a full turn shows every pair.
test "each direction is on one line inside the panel, which keeps its size as a deck turns" {
  set_time_limit(120s)
  (width, height) = each((1366, 860), (390, 800))
  tab = open_game(device: Device { window: (width, height), is_muted: true, reduces_motion: true })
  choose_by_mouse(tab, 12)
  if width == 390 { tab.click(css(".pulls-switch")) }
  for _ in 0..7 { tab.press("h") }
  expect pulls(tab)[0] == "6.56 between 5 and 6 o'clock"
  expect tab.texts(css(".direction")) == [
    "between 5 and 6 o'clock",
    "toward 11 o'clock",
    "toward 3 o'clock",
    "between 5 and 6 o'clock",
  ]

  panel = tab.bounding_box(css(".pulls"))
  for _ in 0..12 {
    press_keys(tab, "q a z")
    expect tab.bounding_box(css(".pulls")) == panel
    for box in tab.bounding_boxes(css(".direction")) {
      expect 0.0 < box.height < 20.0 and box.x + box.width < panel.x + panel.width
    }
  }
}
