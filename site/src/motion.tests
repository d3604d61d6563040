import test_tabs { css, open_tab, wait }
import ./player { contents, mount, notice, seat }

test "a deck goes the shorter way round" {
  expect toward(11.0, 0.0, 0.5) == -0.5
  expect toward(0.0, 11.0, 0.5) == 11.5
  expect toward(3.0, 5.0, 1.0) == 5.0
}

test "a deck turns as a unit, and the picture follows" with test_tabs {
  tab = open_tab("/")
  seat(tab, "crab 1", "middle-11")
  tab.click("Turn the middle deck clockwise")
  expect contents(tab, "middle-0") == "crab 1" and contents(tab, "middle-3") == "whale 6, bolted on"
  expect contents(tab, "top-10") == "squid 3, bolted on"
  expect notice(tab) == "Turned the middle deck 1 step clockwise."
  wait(1s)
  expect tab.attribute(css(".rider.middle", text: "6"), "transform") == "translate(256.0 490.0)"

  tab.double_click("Turn the middle deck counterclockwise")
  expect contents(tab, "middle-10") == "crab 1"
}

test "an animal boards the mount that's arriving, while the deck is still moving" with test_tabs {
  tab = open_tab("/")
  tab.click("Turn the top deck counterclockwise")
  seat(tab, "squid 3", "top-3")
  wait(1s)
  expect contents(tab, "top-3") == "squid 3" and contents(tab, "top-9") == "squid 3, bolted on"
}

test "an animal stays in hand while a deck is turned for it" with test_tabs {
  tab = open_tab("/")
  tab.click("Pick up crab 1")
  tab.click("Turn the top deck clockwise")
  tab.click(mount("top-10"))
  expect contents(tab, "top-10") == "crab 1"
}
