import json
import test_tabs { BrowserTab, css, open_tab, wait }
import ./attempt { finished }
import ./player {
  Device, choose_by_mouse, contents, mount, open_game, seat, solve_first_ride, verdict,
}
import ./progress { Progress }

with test_tabs

test "the ride won't start until everyone is aboard" {
  tab = open_tab("/")
  seat(tab, "crab 1", "bottom-1")
  tab.click("Start the ride")
  expect verdict(tab) == "Not yet: 2 animals are still waiting to board."
  expect tab.count(css(".spinning")) == 0
}

test "each fault is named, and a move withdraws the verdict" {
  tab = open_tab("/")
  seat(tab, "whale 6", "middle-8")
  seat(tab, "crab 1", "bottom-1")
  seat(tab, "squid 3", "bottom-4")
  tab.click("Start the ride")
  expect verdict(tab) == "Failed: the pulls cancel, but the pole rocks."
  expect not tab.is_visible("Next ride") and tab.count(css(".spinning")) == 1

  tab.click("Turn the top deck clockwise")
  expect verdict(tab) == "" and tab.count(css(".spinning")) == 0
  tab.click("Start the ride")
  expect verdict(tab) == "Failed: the ride pulls sideways, and it rocks."
}

test "a balanced ride passes, spins level, and comes to rest" {
  tab = open_tab("/")
  tab.set_frame_rate(4)
  solve_first_ride(tab)
  tab.double_click("Start the ride")
  expect verdict(tab) == "Passed: no sideways pull, and no rocking."
  wait(2s)
  expect tab.attribute(css(".machine"), "transform") == "translate(0.0 0.0) rotate(0.00 0 800)"
  expect tab.count(css(`.rider[transform="translate(221.7 458.0)"]`)) == 0
  wait(5s)
  expect tab.count(css(`.rider[transform="translate(221.7 458.0)"]`)) == 1
  expect tab.count(css(".spinning")) == 0 and tab.is_visible("Smooth sailing!")
}

test "the next ride starts clean, even if the last was spinning or an animal was in hand" {
  tab = open_tab("/")
  solve_first_ride(tab)
  tab.click("Start the ride")
  tab.press_in(mount("top-4"), "enter")
  tab.click("Next ride")
  expect tab.texts(css("h2")) == ["Three’s Company"] and verdict(tab) == ""
  expect tab.is_focused(css("h2"))
  tab.click(mount("top-4"))
  expect contents(tab, "top-4") == "empty"

  tab.click(css(".place:first-child"))
  tab.click(mount("top-6"))
  expect contents(tab, "top-6") == "broken"
}

test "a press on the spinning ride stops it, and seats nobody" {
  tab = open_tab("/")
  solve_first_ride(tab)
  tab.click("Start the ride")
  tab.click(css(".brake"))
  expect tab.count(css(".spinning")) == 0 and contents(tab, "top-4") == "squid 3"
}

test "the ride stays still for someone who has asked for less motion" {
  tab = open_tab("/")
  tab.set_reduced_motion(true)
  solve_first_ride(tab)
  tab.click("Start the ride")
  wait(100ms)
  expect tab.count(css(".spinning")) == 0 and tab.is_visible("Next ride")
}

test "a ride that pulls and rocks is seen to shift and tip" {
  tab = open_tab("/")
  tab.set_frame_rate(4)
  choose_by_mouse(tab, 3)
  tab.click("Start the ride")
  wait(2s)
  expect tab.count(css(`.machine[transform*="rotate("]:not([transform*="0.00 0 800"])`)) == 1
  expect tab.count(css(`.machine[transform*="0.0 0.0)"], .machine[transform*="0.0 -0.0)"]`)) == 0
}

fn fullest_ride_balanced() -> Text {
  var game = Progress()
  game.remember(finished(12))
  json.encode(game)
}

// A touch screen has larger buttons, so this is tried with and without one.
fn each_screen(width: Int) -> Device {
  Device { window: (width, 800), has_touch: each(false, true), reduces_motion: true }
}

fn is_under_ticket(tab: BrowserTab, selector: Str) -> Bool {
  ticket = tab.bounding_box(css(".ticket"))
  tab.bounding_boxes(css(selector)).any(box => box.overlaps(ticket))
}

test "on a phone, the ticket covers no mount, animal or control, and opens the next ride" {
  tab = open_game(saved: fullest_ride_balanced(), device: each_screen(each(320, 340, 390)))
  tab.click("Start the ride")
  expect tab.count(css(".mount")) == 36 and tab.count(css(".rider")) == 11
  expect not is_under_ticket(tab, ".mount, .rider, button:not(.ticket button)")
  tab.click("Next ride")
  expect tab.texts(css(".brief .eyebrow")) == ["Ride 13"]
}

// No animal reaches below its deck, so this holds however a ride is solved. The widths include both
// sides of each change of layout.
test "in any window, the ticket is clear of the decks, the controls and the panels" {
  set_time_limit(120s)
  tab = open_game(saved: fullest_ride_balanced(), device: each_screen(320))
  tab.click("Start the ride")
  for width in [320, 359, 360, 430, 575, 576, 820, 991, 992, 1100, 1366, 1920] {
    for height in [360, 640, 800, 1100] {
      tab.resize(width, height)
      expect not is_under_ticket(
        tab,
        ".skirt, .mount, .rider, button:not(.ticket button), .plate, .verdict",
      )
      (ticket, whole) = (tab.bounding_box(css(".ticket")), tab.bounding_box(css("main")))
      expect ticket.x >= 0.0 and ticket.x + ticket.width <= F64(width)
      expect ticket.y + ticket.height <= whole.y + whole.height
    }
  }
}
