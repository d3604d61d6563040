import test_tabs { BrowserTab, open_tab }
import ./layout { Point, hand, mount_point }
import ./player { notice, picture, seat }

with test_tabs

fn press_at(tab: BrowserTab, x: F64, y: F64) {
  tab.point_at(picture, x, y)
  tab.pointer_down()
  tab.pointer_up()
}

test "a whale at nine o'clock is picked up by its back, which hides the mount at ten" {
  tab = open_tab("/")
  seat(tab, "whale 6", "middle-9")
  press_at(tab, -242.0, 466.0)
  expect notice(tab) == "Choose a mount for whale 6."
}

// Presses all round the body of the animal that stands at this point of the picture.
fn expect_picks_up(tab: BrowserTab, feet: Point, name: Str) {
  for side in 0..6 {
    point = feet + hand(2.0 * F64(side)) * 24.0
    press_at(tab, point.x, point.y - 19.0)
    expect notice(tab) == "Choose a mount for {name}."
    tab.press("escape")
  }
}

// The whale stands at 8 o'clock and the crab at 9, and they go round together.
test "at every hour, a press reaches the animal that's drawn in front" {
  set_time_limit(120s)
  has_neighbor = each(false, true)
  tab = open_tab("/")
  tab.set_reduced_motion(true)
  seat(tab, "whale 6", "middle-8")
  if has_neighbor { seat(tab, "crab 1", "middle-9") }
  for hour in 8..20 {
    (whale, crab) = (mount_point(:middle, F64(hour)), mount_point(:middle, F64(hour + 1)))
    if has_neighbor and crab.y > whale.y {
      expect_picks_up(tab, crab, "crab 1")
    } else {
      expect_picks_up(tab, whale, "whale 6")
    }

    tab.press("a")
  }
}
