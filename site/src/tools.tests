import test_tabs { BoundingBox, BrowserTab, css, role, wait }
import ./player { notice, on_ride, open_game, press_keys, readings, third_start, wide }

with test_tabs

fn rest_on(tab: BrowserTab, button: Str) {
  tab.hover(button)
  wait(1s)
  expect tab.is_visible(role(:tooltip))
}

// A plain `click` finds its way round a tooltip, and a player doesn't.
fn click_middle(tab: BrowserTab, button: Str) {
  box = tab.bounding_box(button)
  tab.point_at(button, box.width / 2.0, box.height / 2.0)
  tab.pointer_down()
  tab.pointer_up()
}

test "a tooltip goes when the mouse moves on to a button beneath it" {
  tab = open_game(saved: on_ride(3), device: wide)
  press_keys(tab, "q")
  rest_on(tab, "Bookmark")
  expect tab.texts(role(:tooltip)) == ["Notes the ride as it stands"]
  tab.point_at("Reset", 20.0, 10.0)
  wait(1s)
  expect not tab.is_visible(role(:tooltip))
}

test "Undo takes the first click, though the mouse has rested on Bookmark" {
  tab = open_game(saved: on_ride(3), device: wide)
  press_keys(tab, "q")
  expect readings(tab) == ["Off by 14.42", "Off by 30.20"]
  rest_on(tab, "Bookmark")
  click_middle(tab, "Undo")
  expect readings(tab) == third_start
}

test "Go back takes the first click, though the mouse has rested on Hint" {
  tab = open_game(saved: on_ride(3), device: wide)
  press_keys(tab, "q q q b a a x")
  expect readings(tab) == ["Off by 15.59", "Off by 31.53"]
  rest_on(tab, "Hint")
  click_middle(tab, "Go back")
  expect readings(tab) == ["Off by 13.86", "Off by 27.71"]
}

test "Bookmark takes the first click, though the mouse has rested on Redo" {
  tab = open_game(saved: on_ride(3), device: wide)
  press_keys(tab, "b q q q")
  rest_on(tab, "Redo")
  click_middle(tab, "Bookmark")
  expect notice(tab) == "Bookmarked."
  press_keys(tab, "a a r")
  expect readings(tab) == ["Off by 13.86", "Off by 27.71"]
}

const buttons: List<Text> = [
  "Deck pulls", "All rides", "How to play", "Turn the sound on", "Start the ride", "Bookmark",
  "Go back", "Bookmark or go back", "Undo", "Redo", "Reset", "Hint",
]

// `point_at` fails if anything but its target would get a press there.
test "wherever the pointer or the focus has rested, a button under the tooltip can be pressed" {
  set_time_limit(120s)
  tab = open_game(saved: on_ride(3), device: wide)
  press_keys(tab, "b q q ctrl+z")

  // One window for each layout, and tall enough for it, since a scroll hides a tooltip.
  (width, height) = each((1366, 860), (820, 1600), (390, 800))
  tab.resize(width, height)
  has_focus = each(false, true)
  shown = buttons.filter(name => tab.count(role(:button, name)) > 0)
  expect shown.size == tab.bounding_boxes(css("button:not(.turn)")).size

  for source in shown.filter(name => tab.attribute(role(:button, name), "data-tip") is not none) {
    tip = raise_tooltip(tab, source, has_focus)
    for name in shown {
      box = tab.bounding_box(role(:button, name))
      if not box.overlaps(tip) { continue }
      _ = raise_tooltip(tab, source, has_focus)

      // A button's corners are rounded off, so this keeps to the middle of its width.
      y = (max(box.y, tip.y) + min(box.y + box.height, tip.y + tip.height)) / 2.0
      tab.point_at(role(:button, name), box.width / 2.0, y - box.y)
    }
  }
}

fn raise_tooltip(tab: BrowserTab, button: Str, has_focus: Bool) -> BoundingBox {
  tab.click(css("h2"))
  tab.press("shift")
  if has_focus { tab.focus(button) } else { tab.hover(button) }
  wait(1s)
  tab.bounding_box(role(:tooltip))
}
