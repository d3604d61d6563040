import test_tabs { BrowserTab, css, open_tab }
import ./player { choose_by_mouse, contents, mount, open_game, readings, seat, tip_of }

with test_tabs

// Ride 1 starts with a 3 on the top deck at 10 o'clock, a 6 in the middle at 2, and a 1 on the
// bottom at 7. So the pull is (2.098, 3.634), and the rock is (2.098, 9.634).
test "the readings and the arrows' labels follow the animals" {
  tab = open_tab("/")
  expect readings(tab) == ["Off by 4.20", "Off by 9.86"]
  expect tab.texts(css(".force-pull .weight")) == ["3", "6", "1"]
  expect tab.texts(css(".force-rock .weight")) == ["3×3", "6×2", "1×1"]

  seat(tab, "whale 6", "middle-8")
  seat(tab, "squid 3", "top-4")
  expect readings(tab) == ["Off by 1.00", "Off by 1.00"] and tab.count(css(".gap")) == 2
  seat(tab, "crab 1", "bottom-1")
  expect readings(tab) == ["Closed", "Closed"] and tab.count(css(".gap")) == 0
}

test "a twin on the wrong deck closes the first chain and not the second" {
  tab = open_tab("/")
  seat(tab, "whale 6", "middle-8")
  seat(tab, "crab 1", "bottom-1")
  seat(tab, "squid 3", "bottom-4")
  expect readings(tab) == ["Closed", "Off by 6.00"]
  expect tab.texts(css(".force-rock .bottom .weight")) == ["1×1", "3×1", "1×1"]
}

fn gap_end(tab: BrowserTab, name: Str) -> F64 {
  (tab.attribute(css(".force-pull .gap"), name) else "").to_float() else panic("there's no gap")
}

test "the gap is drawn toward the side that the ride pulls to" {
  tab = open_tab("/")
  across = gap_end(tab, "x1") - gap_end(tab, "x2")
  up = gap_end(tab, "y2") - gap_end(tab, "y1")
  expect across > 0.0 and (up / across - 3.634 / 2.098).abs() < 0.01
}

test "holding an animal over a mount previews it, and changes nothing" {
  tab = open_tab("/")
  seat(tab, "whale 6", "middle-8")
  seat(tab, "squid 3", "top-4")
  tab.click("Pick up crab 1")
  tab.hover(mount("top-1"))
  expect readings(tab) == ["Would close", "Would be 2.00"] and contents(tab, "top-1") == "empty"
  tab.hover(mount("bottom-7"))
  expect readings(tab) == ["Off by 1.00", "Off by 1.00"]
  tab.hover(mount("bottom-1"))
  tab.hover(css("h1"))
  expect readings(tab) == ["Off by 1.00", "Off by 1.00"]
}

test "the whale's arrow is six times the crab's, and twelve times in the second chain" {
  tab = open_tab("/")
  for (force, ratio) in [("pull", 6.0), ("rock", 12.0)] {
    tips = ["top", "middle", "bottom"].map(deck => tip_of(tab, ".force-{force} .{deck}"))
    (whale, crab) = (tips[1] - tips[0], tips[2] - tips[1])
    expect (whale.length() / crab.length() - ratio).abs() < 0.2
    expect (whale.normalize_or_zero() - vec2(0.866, -0.5)).length() < 0.02
    expect (crab.normalize_or_zero() - vec2(-0.5, 0.866)).length() < 0.02
  }
}

test "a near miss is shown as a miss" {
  tab = open_tab("/")
  choose_by_mouse(tab, 8)
  tab.click(css(".place:first-child"))
  tab.click(mount("middle-6"))
  expect readings(tab) == ["Off by 0.07", "Off by 0.14"] and tab.count(css(".closed")) == 0
}

// The nearest miss that a search of several rides found. The rock is (2 sin 15°)⁵, or 0.037.
const nearest_miss = `{"last_ride":8,"records":[{"ride":8,"turns":[0,0,11],"seats":[`
  + `{"deck":"top","mount":7},{"deck":"top","mount":2},{"deck":"middle","mount":1},`
  + `{"deck":"middle","mount":11},{"deck":"top","mount":8},{"deck":"bottom","mount":10},`
  + `{"deck":"middle","mount":10},{"deck":"top","mount":5}]}]}`

test "a gap that's too small to see is still shown as a gap" {
  tab = open_game(saved: nearest_miss)
  expect readings(tab) == ["Off by 3.25", "Off by 0.04"] and tab.count(css(".closed")) == 0
}

test "on the carousel, each arrow points at its animal, and a heavier one reaches further" {
  tab = open_tab("/")
  whale = tip_of(tab, ".machine .middle") - vec2(0.0, 490.0)
  crab = tip_of(tab, ".machine .bottom") - vec2(0.0, 690.0)
  expect (whale - vec2(221.7, -32.0) * 0.548).length() < 0.2
  expect (crab - vec2(-128.0, 55.4) * 0.258).length() < 0.2
}
