import test_tabs { css, open_tab }
import ./player {
  Device, choose_by_mouse, contents, notice, open_game, seat, solve_first_ride, verdict,
}

with test_tabs

test "each ride keeps its own seats and turns, after a reload too" {
  tab = open_tab("/")
  seat(tab, "crab 1", "top-3")
  tab.click("Turn the top deck clockwise")
  choose_by_mouse(tab, 3)
  expect tab.texts(css("h2")) == ["Whale Sandwich"] and contents(tab, "top-4") == "empty"
  expect notice(tab) == "Drag a deck round, or use the arrows beside it."

  tab.reload()
  expect tab.texts(css("h2")) == ["Whale Sandwich"]
  choose_by_mouse(tab, 1)
  expect contents(tab, "top-4") == "crab 1" and contents(tab, "top-11") == "squid 3, bolted on"
}

test "only a pass earns a star, and it's kept when the ride is taken apart" {
  tab = open_tab("/")
  choose_by_mouse(tab, 3)
  tab.click("Start the ride")
  choose_by_mouse(tab, 1)
  solve_first_ride(tab)
  tab.click("Start the ride")
  tab.click("Call back crab 1")
  tab.reload()
  tab.click("All rides")
  expect tab.texts(css(".tally")) == ["1 ride passed, 1 gold"]
  expect tab.texts(css(".tile.passed span")) == ["Opposite Numbers"]
}

test "on a phone, a tally with gold leaves Close beside the title" {
  records = List.filled_by(12, i => `{"has_passed":true,"is_gold":true,"ride":` + "{i + 1}}")
  tab = open_game(saved: `{"records":[` + records.join(",") + "]}", device: Device {
    window: (each(320, 390), 800),
    has_touch: true,
  })

  tab.click("All rides")
  (title, close) = (tab.bounding_box(css(".picker h2")), tab.bounding_box("Close"))
  expect close.x > title.x + title.width and not tab.overflows_horizontally(css(".picker header"))
}

test "a new player is offered rides 1 to 13, and can open any of them without a pass" {
  tab = open_tab("/")
  tab.click("All rides")
  expect tab.texts(css(".tile b")) == List.filled_by(13, i => "{i + 1}")
  expect tab.count(css(".tile:disabled")) == 0 and tab.texts(css(".tally")) == ["0 rides passed"]
}

test "a mystery ride opens, and another is offered" {
  tab = open_tab("/")
  choose_by_mouse(tab, 13)
  expect tab.texts(css("h2")) == ["The Salty Hornpipe"]
  tab.click("All rides")
  expect tab.texts(css(".tile b"))[11..] == ["12", "13", "14"]
}

test "two tabs share one ride's seats, and neither loses the other's work" {
  (first, second) = (open_tab("/"), open_tab("/"))
  seat(first, "crab 1", "top-3")
  seat(second, "whale 6", "top-6")
  expect contents(first, "top-3") == "crab 1" and contents(first, "top-6") == "whale 6"

  choose_by_mouse(second, 2)
  seat(first, "squid 3", "top-0")
  expect second.texts(css("h2")) == ["Three’s Company"]
  choose_by_mouse(second, 1)
  expect second.is_visible("All aboard")
}

test "the game can be played when nothing can be read or saved" {
  tab = open_game(saved: `{"last_ride":0}`, device: Device { is_storage_full: true })
  solve_first_ride(tab)
  tab.click("Start the ride")
  tab.click("Next ride")
  expect tab.texts(css("h2")) == ["Three’s Company"]
}

// This is how the page's first version saved. Players have such text, so leave it as it is.
const early_save = `{"last_ride":999,"records":[{"ride":2,"seats":[],"turns":[],"has_passed":true},`
  + `{"ride":999,"seats":[{"deck":"top","mount":8},{"deck":"middle","mount":2},`
  + `{"deck":"bottom","mount":8},{"deck":"top","mount":2},{"deck":"top","mount":0},`
  + `{"deck":"top","mount":6}],"turns":[0,0,0],"has_passed":false}]}`

test "a game that an earlier version saved opens on the same ride, and the last ride has no next" {
  tab = open_game(saved: early_save, device: Device {})
  expect tab.texts(css("h2")) == ["The Midnight Tango"]
  expect contents(tab, "top-2") == "crab 2" and contents(tab, "top-8") == "squid 4, bolted on"
  tab.click("Start the ride")
  expect verdict(tab) == "Passed: no sideways pull, and no rocking."
  expect tab.is_visible("Smooth sailing!") and not tab.is_visible("Next ride")
  tab.click("All rides")
  expect tab.texts(css(".tile.passed b")) == ["2", "999"]
}
