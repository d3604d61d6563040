// What the page makes of saved text that it didn't write, or hasn't heard about.
import test_tabs { BrowserTab, css, open_blank_tab }

with test_tabs

const key = "sea-carousel"

// The sound is off, so that these can run in the simulated browser.
fn open_with(saved: Str) -> BrowserTab {
  tab = open_blank_tab()
  tab.store(:device, "sea-carousel-sound", "false")
  tab.store(:local, key, saved)
  tab.visit("/")
  tab
}

test "a mount that doesn't exist, in one ride's record, doesn't cost another ride its pass" {
  tab = open_with(
    `{"records":[{"ride":1,"has_passed":true},{"ride":2,"seats":[{"deck":"top","mount":12}]}]}`
  )
  expect tab.texts(css(".brief .eyebrow")) == ["Ride 1 · Passed"]
}

test "a ride that has two records counts as one pass" {
  tab = open_with(`{"records":[{"ride":1,"has_passed":true},{"ride":1,"has_passed":true}]}`)
  tab.press_in("All rides", "enter")
  expect tab.texts(css(".tally")) == ["1 ride passed"]
}
