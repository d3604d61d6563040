import test_tabs { BrowserTab, css, open_tab, wait }
import ./player {
  Device, choose_by_mouse, contents, notice, on_ride, open_game, phone, press_keys, readings,
  ticket, unsaved, wide,
}

with test_tabs

test "the first ride shows its bolted animals, each on its own mount" {
  tab = open_tab("/")
  expect tab.texts(css("h2")) == ["Opposite Numbers"]
  expect tab.count(css(".pad")) == 36 and tab.count(css(".padlock")) == 3
  expect tab.texts(css(".rider.top .squid")) == ["3"]
  expect tab.texts(css(".rider.middle .whale")) == ["6"]
  expect tab.texts(css(".rider.bottom .crab")) == ["1"]

  // Two o'clock is 256 sin 60° to the right of the hub, and 64 cos 60° above it.
  expect tab.attribute(css(".rider.middle"), "transform") == "translate(221.7 458.0)"
}

test "the fullest ride fits a phone, a tablet and a small laptop" {
  set_time_limit(120s)
  tab = open_tab("/")
  choose_by_mouse(tab, 12)
  for (width, height) in [(340, 640), (390, 800), (820, 1100), (1024, 700), (1366, 650)] {
    tab.resize(width, height)
    for target in [css(".queue"), css(".gauges"), css("#picture"), css(".tools"), css("nav")] {
      box = tab.bounding_box(target)
      expect box.x >= 0.0 and box.x + box.width <= F64(width)
    }

    expect not tab.overflows_horizontally(css(".start, .tools, .sign"))
  }
}

// All that a player needs is in a 390 by 800 window, which hasn't been scrolled.
fn expect_in_view(tab: BrowserTab) {
  expect tab.bounding_box(css("main")).y == 0.0
  needed =
    ".tip, .queue, .place, .mount, .rider, .turn, .gauge, .chain, .reading, .start, .tools > *"
  for box in tab.bounding_boxes(css(needed)) {
    expect box.x >= 0.0 and box.x + box.width <= 390.0
    expect box.y >= 0.0 and box.y + box.height <= 800.0
  }

  // The picture has always been this wide here, and the mounts are drawn to its scale.
  expect tab.bounding_box(css("#picture")).width >= 386.8
}

test "on a phone, the fullest ride's queue, decks, chains and buttons are in view together" {
  tab = open_game(device: Device { window: (390, 800) })
  choose_by_mouse(tab, 12)
  expect tab.count(css(".place")) == 8
  expect_in_view(tab)
}

// Nothing gets its room by lying over something else, and the chains stay large enough to read.
fn expect_uncrowded(tab: BrowserTab) {
  parts = tab.bounding_boxes(css("h1, nav, h2, .tip, .plate, .verdict, .start, .tools"))
  for at, part in parts {
    expect not parts[..at].any(other => other.overlaps(part))
    expect not tab.bounding_boxes(css(".mount, .rider")).any(other => other.overlaps(part))
  }

  expect tab.bounding_boxes(css(".chain")).all(chain => chain.height >= 80.0)
}

// The rides differ in their tips and their queues, a touch screen has larger buttons, and a full
// storage adds its warning.
test "on a phone, every kind of ride stays in view as it's seated and started" {
  set_time_limit(120s)
  (has_touch, is_full) = each((false, false), (true, false), (true, true))
  tab = open_game(device: Device { window: (390, 800), has_touch, reduces_motion: true })
  tab.set_storage_full(is_full)
  for number in 1..=13 {
    if number > 1 { choose_by_mouse(tab, number) }
    start = tab.bounding_box(css(".start"))
    for keys in ["h", "h", "h", "g"] {
      expect_in_view(tab)
      tab.press(keys)
    }

    expect_in_view(tab)
    expect_uncrowded(tab)
    expect tab.bounding_box(css("html")).height == 800.0
    expect tab.bounding_box(css(".start")) == start
  }
}

test "on a phone, Bookmark and Go back are one press away, and leave Start room for its words" {
  set_time_limit(120s)
  (width, has_touch) = (each(320, 390), each(false, true))
  tab = open_game(device: Device { window: (width, 800), has_touch })
  start = tab.bounding_box(css(".start"))
  expect start.height == 44.0 and not tab.overflows_horizontally(css(".start"))
  for (label, said) in [("Bookmark", "Bookmarked."), ("Go back", "Back at your bookmark.")] {
    tab.click("Bookmark or go back")
    box = tab.bounding_box(label)
    expect box.x >= 0.0 and box.x + box.width <= F64(width) and box.y + box.height <= start.y
    expect tab.bounding_box(css(".start")) == start
    tab.click(label)
    expect notice(tab) == said and not tab.is_visible(label)
    expect contents(tab, "top-10") == "squid 3, bolted on"
    tab.click("Turn the top deck clockwise")
  }
}

test "in a small window, one press puts the decks' pulls in the chains' place, and one puts them back" {
  (width, height) = each((390, 800), (1366, 650))
  tab = open_game(device: Device { window: (width, height) })
  choose_by_mouse(tab, 12)
  press_keys(tab, "h g")
  start = tab.bounding_box(css(".start"))
  expect not tab.is_visible(css(".pulls")) and start.y + start.height <= F64(height)
  tab.click(css(".pulls-switch"))
  expect tab.is_visible(css(".pulls")) and not tab.is_visible(css(".force-rock"))
  expect tab.bounding_box(css(".start")) == start and not tab.overflows_horizontally(css(".pulls"))
  tab.click(css(".pulls-switch"))
  expect not tab.is_visible(css(".pulls")) and tab.is_visible(css(".force-rock"))
}

test "at 1366 by 860, all three panels and the buttons stay in view through a clue and a verdict" {
  tab = open_game(device: Device { ..wide, reduces_motion: true })
  choose_by_mouse(tab, each(3, 12))
  press_keys(tab, "h g")
  boxes = tab.bounding_boxes(css(".gauge, .pulls, .queue, .verdict, .start, .tools"))
  expect boxes.size == 7
  for at, box in boxes {
    expect box.height > 0.0 and box.y >= 0.0 and box.y + box.height <= 860.0
    expect not boxes[..at].any(other => other.overlaps(box))
  }
}

test "on a phone whose storage is full, the warning leaves Undo, Redo and Start to be tapped" {
  tab = open_game(saved: on_ride(3), device: phone(390, 800))
  tab.set_storage_full(true)
  press_keys(tab, "q q q s s s s")
  expect tab.is_visible(unsaved) and tab.bounding_box(css("html")).height == 800.0
  tab.tap("Undo")
  expect notice(tab) == "Undone." and readings(tab) != ["Closed", "Closed"]
  tab.tap("Redo")
  expect readings(tab) == ["Closed", "Closed"]
  tab.tap("Start the ride")
  expect ticket(tab) == "gold star" and tab.is_visible(unsaved)
}

// A press that saves each kind of thing that the page stores.
table Stored | button: Str                   | warning: Str {
  game       | "Turn the top deck clockwise" | unsaved
  marks      | "Hint"                        | unsaved
  sound      | "Turn the sound on"           | "The sound’s setting isn’t saved."
}

test "whatever had no room, the page says so once, in its own layout and clear of every control" {
  set_time_limit(120s)
  ((width, height), stored) = (each((390, 800), (1366, 860)), each(Stored.all))
  tab = open_game(saved: on_ride(12), device: phone(width, height))
  tab.set_storage_full(true)
  tab.tap(stored.button)
  expect tab.screen().lines().filter(line => line.contains("saved")) == [stored.warning]
  warning = tab.bounding_box(css("main p", text: stored.warning))
  expect not tab.bounding_boxes(css("button, .mount")).any(box => box.overlaps(warning))
  expect tab.bounding_box(css("html")).height == F64(height)

  // With both play and the sound unsaved, one warning is enough.
  for button in [
    Stored.game.button,
    "Turn the sound {if stored == :sound { "off" } else { "on" }}",
  ] {
    tab.tap(button)
    expect tab.screen().lines().filter(line => line.contains("saved")) == [unsaved]
  }
}

test "the broken mounts and the hours are drawn where the buttons say that they are" {
  tab = open_tab("/")
  choose_by_mouse(tab, 2)
  tab.click("Turn the top deck clockwise")
  wait(1s)
  expect contents(tab, "top-7") == "broken" and tab.count(css(".broken")) == 4
  expect tab.count(css(`[transform="translate(-128.0 345.4)"] .broken`)) == 1
  expect tab.texts(css(`[transform="translate(256.0 290.0)"] .numeral`)) == ["III"]
}

test "random presses never break the page" {
  set_time_limit(120s)
  tab = open_tab("/")
  tab.set_frame_rate(4)
  tab.run_random_steps(60)
  expect tab.count(css(".mount")) == 36
}
