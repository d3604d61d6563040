import test_tabs { BrowserTab, role, wait }
import ./player { choose, notice, open_wide, press_keys, readings, third_start }

with test_tabs

fn rest_on(tab: BrowserTab, button: Str) {
  tab.hover(button)
  wait(1s)
  expect tab.is_visible(role(:tooltip))
}

// A plain `click` finds its way round a tooltip, and a player doesn't.
fn click_middle(tab: BrowserTab, button: Str) {
  box = tab.bounding_box(button)
  tab.point_at(button, box.width / 2.0, box.height / 2.0)
  tab.pointer_down()
  tab.pointer_up()
}

fn third_ride_after(keys: Str) -> BrowserTab {
  tab = open_wide()
  choose(tab, 3)
  press_keys(tab, keys)
  tab
}

test "Undo takes the first click, though the mouse has rested on Bookmark" {
  tab = third_ride_after("q")
  expect readings(tab) == ["Off by 14.42", "Off by 30.20"]
  rest_on(tab, "Bookmark")
  click_middle(tab, "Undo")
  expect readings(tab) == third_start
}

test "Go back takes the first click, though the mouse has rested on Hint" {
  tab = third_ride_after("q q q b a a x")
  expect readings(tab) == ["Off by 15.59", "Off by 31.53"]
  rest_on(tab, "Hint")
  click_middle(tab, "Go back")
  expect readings(tab) == ["Off by 13.86", "Off by 27.71"]
}

test "Bookmark takes the first click, though the mouse has rested on Redo" {
  tab = third_ride_after("b q q q")
  rest_on(tab, "Redo")
  click_middle(tab, "Bookmark")
  expect notice(tab) == "Bookmarked."
  press_keys(tab, "a a r")
  expect readings(tab) == ["Off by 13.86", "Off by 27.71"]
}
