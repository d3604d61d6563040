import test_tabs { css, open_tab }
import ./player { seat }

with test_tabs

// In an <svg>, whatever comes later is painted on top.
test "a squid at 12 o'clock on the middle deck isn't painted over by the deck above" {
  tab = open_tab("/")
  seat(tab, "squid 3", "middle-0")
  expect tab.count(css(".machine > .rider.middle .squid")) == 1
  expect tab.count(css(".rider.middle ~ .ring.top")) == 0
}

test "on every deck, nothing but another animal is painted over an animal" {
  tab = open_tab("/")
  expect tab.count(css(".rider")) == 3 and tab.count(css(".machine:last-child > .rider")) == 3
  expect tab.count(css(".rider ~ :not(.rider)")) == 0
}
