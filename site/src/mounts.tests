import test_tabs { BrowserTab, open_tab }
import ./player { notice, picture, seat }

with test_tabs

fn press_at(tab: BrowserTab, x: F64, y: F64) {
  tab.point_at(picture, x, y)
  tab.pointer_down()
  tab.pointer_up()
}

test "a whale at nine o'clock is picked up by its back, which hides the mount at ten" {
  tab = open_tab("/")
  seat(tab, "whale 6", "middle-9")
  press_at(tab, -242.0, 466.0)
  expect notice(tab) == "Choose a mount for whale 6."
}
