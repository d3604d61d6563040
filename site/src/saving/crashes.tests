// A browser that's killed before it has written the latest saves to disk.
import test_tabs { css }
import ../player { board, choose_by_keys, open_game, pass, stars, unplayed }
import ./disk { Disk, flush, open_flushed, put_back }
import ./steps { Step, allow_every_step, take_step }

with test_tabs

test "every step outlasts a crash, however long ago the browser last wrote to disk" {
  set_time_limit(120s)
  (step, flushed_at) = (each(Step.all), each(0..3))
  killed = open_game(saved: `{"last_ride":3,"records":[{"ride":4,"has_passed":true}]}`)
  var flushes: List<Disk> = [Disk {}]
  pass(killed)
  flushes.push(flush(killed))
  choose_by_keys(killed, 1)
  allow_every_step(killed)
  flushes.push(flush(killed))
  take_step(killed, step)

  tab = open_flushed(flushes[flushed_at])
  put_back(tab, killed)
  expect board(tab) == board(killed) and not tab.has_text(css(".notice"), "another tab")
  expect stars(tab) == "2 rides passed: 3 4"

  // What was put back mustn't undo later play.
  tab.press("z")
  shown = board(tab)
  tab.reload()
  expect board(tab) == shown
}

test "a step that's taken before a crash's losses are put back costs no pass" {
  killed = open_game(saved: unplayed)
  flushed = flush(killed)
  pass(killed)
  tab = open_flushed(flushed)
  for _ in 0..each(1, 9) { tab.press("q") }
  put_back(tab, killed)
  tab.reload()
  expect stars(tab) == "1 ride passed: 1"
}
