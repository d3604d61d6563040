// The spare copy and the marks, and games from before there was a spare.
import test_tabs { BrowserTab, css }
import ../player {
  choose_by_keys, contents, game_key, on_ride, open_game, press_keys, says_helped, says_unreadable,
  stars,
}
import ./disk { Disk, flush, open_flushed, put_back }
import ./steps { take_step }

with test_tabs

// As the page saved before it kept a spare. Players have such text, so leave it as it is.
const save_without_spare = `{"last_ride":12,"records":[{"ride":1,"seats":[`
  + `{"deck":"middle","mount":2},{"deck":"middle","mount":6},{"deck":"bottom","mount":10},`
  + `{"deck":"top","mount":10},{"deck":"bottom","mount":1},{"deck":"bottom","mount":7}],`
  + `"turns":[0,0,0],"has_passed":true},{"ride":3,"seats":[{"deck":"middle","mount":9},`
  + `{"deck":"top","mount":3},{"deck":"bottom","mount":3}],"turns":[0,0,0],"has_passed":true},`
  + `{"ride":12,"seats":[{"deck":"middle","mount":9},{"deck":"top","mount":3},`
  + `{"deck":"top","mount":6},{"deck":"bottom","mount":1},{"deck":"middle","mount":11},`
  + `null,null,null,null,null,null],"turns":[9,2,4],"has_passed":false}]}`

fn expect_half_seated_gala(tab: BrowserTab) {
  expect tab.texts(css(".brief .eyebrow, .queue h3")) == ["Ride 12", "6 waiting to board"]
  expect contents(tab, "top-0") == "whale 7" and contents(tab, "middle-1") == "squid 4"
  expect stars(tab) == "2 rides passed: 1 3"
}

test "a game that has no spare opens as it was left, and doesn't come back over later play" {
  tab = open_game(saved: save_without_spare)
  expect_half_seated_gala(tab)
  take_step(tab, :reset)
  for _ in 0..2 {
    tab.reload()
    expect tab.is_visible("8 waiting to board") and tab.is_disabled("Reset")
    expect stars(tab) == "2 rides passed: 1 3"
  }
}

test "a game that has no spare is given one as it opens, and so outlasts a crash" {
  killed = open_game(saved: save_without_spare)
  tab = open_flushed(Disk {})
  put_back(tab, killed)
  expect_half_seated_gala(tab)
}

test "the spare doesn't undo what's played later in a tab that keeps none" {
  tab = open_game(saved: save_without_spare)
  take_step(tab, :reset)
  tab.store(:local, game_key, save_without_spare, is_heard: each(true, false))
  tab.reload()
  expect_half_seated_gala(tab)
}

test "a game whose text is spoiled is taken from the spare, and isn't called new" {
  tab = open_game(saved: save_without_spare)
  tab.store(:local, game_key, "\{oops", is_heard: false)
  tab.reload()
  expect not says_unreadable(tab) and tab.stored(:local, "sea-carousel.unread") == "\{oops"
  expect_half_seated_gala(tab)
}

// Each copy is opened alone too, since either would hide the other's loss.
test "a game with all 999 rides passed keeps them through a turn, a start and a reload" {
  set_time_limit(120s)
  records = List.filled_by(999, i => `{"has_passed":true,"ride":` + "{i + 1}}")
  tab = open_game(saved: `{"last_ride":7,"records":[` + records.join(",") + "]}")
  press_keys(tab, "q g")
  disk = flush(tab)
  tab.reload()
  reopened = match each(0..3) {
    0 => tab
    1 => open_flushed(disk.only(:local))
    else => open_flushed(disk.only(:unsent))
  }

  reopened.press_in("All rides", "enter")
  expect reopened.texts(css(".tally, .brief .eyebrow")) == ["Ride 7 · Passed", "999 rides passed"]
}

// Players have such text, and so does any version that's rolled back to, so leave it as it is.
const saved_marks = `{"last_ride":1,"records":[{"ride":3,"seats":[],"turns":[],"has_passed":true,`
  + `"is_gold":true,"is_helped":false,"try_number":0},{"ride":4,"seats":[],"turns":[],`
  + `"has_passed":false,"is_gold":false,"is_helped":true,"try_number":0}]}`

test "the marks are written as they always have been, and bring back gold and help by themselves" {
  tab = open_game(saved: on_ride(3))
  press_keys(tab, "q q q s s s s g")
  choose_by_keys(tab, 4)
  tab.press("h")
  expect tab.stored(:unsent, "sea-carousel-marks") == saved_marks

  alone = open_flushed(Disk { unsent: [("sea-carousel-marks", saved_marks)] })
  expect stars(alone) == "1 ride passed, 1 gold: 3"
  choose_by_keys(alone, 4)
  expect says_helped(alone)
}
