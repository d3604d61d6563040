// A saved game that has a bad value in it, or can't be read at all.
import test_tabs { css, open_tab }
import ../player { contents, game_key, open_game, says_unreadable }
import ./steps { Step, take_step }

with test_tabs

test "a mount that doesn't exist, in one ride's record, doesn't cost another ride its pass" {
  tab = open_game(
    saved: `{"records":[{"ride":1,"has_passed":true},{"ride":2,"seats":[{"deck":"top","mount":12}]}]}`
  )
  expect tab.texts(css(".brief .eyebrow")) == ["Ride 1 · Passed"]
}

test "a ride that has two records counts as one pass" {
  tab = open_game(saved: `{"records":[{"ride":1,"has_passed":true},{"ride":1,"has_passed":true}]}`)
  tab.press_in("All rides", "enter")
  expect tab.texts(css(".tally")) == ["1 ride passed"]
}

// Rides 1 and 3 have passed, and ride 1 has its crab aboard. A "?" marks where the damage goes.
const crab_aboard = `{"ride":1,"has_passed":true,"turns":[0,0,0],"seats":[`
  + `{"deck":"middle","mount":2},null,null,{"deck":"top","mount":10},{"deck":"top","mount":3},`
  + `{"deck":"bottom","mount":7}]}`

const damaged_games = [
  `{"last_ride":?,"records":[{"ride":3,"has_passed":true},CRAB]}`,
  `{"records":[?,{"ride":3,"has_passed":true},CRAB]}`,
  `{"records":[CRAB,{"ride":?,"has_passed":true},{"ride":3,"has_passed":true}]}`,
  `{"records":[CRAB,{"ride":3,"has_passed":true},{"ride":4,"has_passed":?}]}`,
  `{"records":[CRAB,{"ride":3,"has_passed":true},{"ride":3,"has_passed":true,"turns":?}]}`,
  `{"records":[CRAB,{"ride":3,"has_passed":true,"turns":[0,?,0]},{"ride":4,"turns":?}]}`,
  `{"records":[{"ride":3,"has_passed":true,"seats":?},CRAB]}`,
  `{"records":[{"ride":3,"has_passed":true,"seats":[{"deck":?,"mount":?}]},CRAB]}`,
]

test "a bad value in a saved game neither costs nor earns a pass, and spoils no other ride" {
  set_time_limit(120s)
  damaged = each(damaged_games).replace("?", each("null", "1000", "1.5", `"attic"`, "[[]]"))
  tab = open_game(saved: damaged.replace("CRAB", crab_aboard))
  expect contents(tab, "top-3") == "crab 1"

  // The game has to outlast a save too.
  tab.press("q")
  tab.reload()
  expect contents(tab, "top-4") == "crab 1"
  tab.press_in("All rides", "enter")
  expect tab.texts(css(".tile.passed b")) == ["1", "3"]
  expect tab.texts(css(".tally")) == ["2 rides passed"]
}

test "a player whose saved game can't be read is told, until they turn a deck" {
  tab = open_game(saved: "\{oops")
  expect says_unreadable(tab) and tab.texts(css(".brief .eyebrow")) == ["Ride 1"]
  tab.press("q")
  expect not says_unreadable(tab) and tab.stored(:local, "sea-carousel.unread") == "\{oops"
  tab.reload()
  expect not says_unreadable(tab) and contents(tab, "top-11") == "squid 3, bolted on"
  expect not says_unreadable(open_tab("/", browser: "new player"))
}

const unreadable_games = ["", "null", "[]", `{"records":7}`, `{"records":[{"ride":1,"has_pa`]

test "whatever can't be read is told of until the first step, even one that has no room" {
  set_time_limit(120s)
  (text, step) = (each(unreadable_games), each(Step.turn, :hint, :start, :open))
  tab = open_game(saved: text)
  tab.reload()
  expect says_unreadable(tab) and tab.stored(:local, game_key) == text

  tab.set_storage_full(step == :hint)
  take_step(tab, step)
  expect not says_unreadable(tab)
  tab.set_storage_full(false)
  take_step(tab, :turn)
  tab.reload()
  expect not says_unreadable(tab) and tab.stored(:local, "sea-carousel.unread") == text
}

test "a game that can be read in part isn't called unreadable" {
  expect not says_unreadable(
    open_game(saved: each(damaged_games).replace("?", "[[]]").replace("CRAB", crab_aboard))
  )
}
