import test_tabs { css, open_tab }

with test_tabs

test "the first ride shows its bolted animals, each on its own mount" {
  tab = open_tab("/")
  expect tab.texts(css("h2")) == ["Opposite Numbers"]
  expect tab.count(css(".pad")) == 36 and tab.count(css(".padlock")) == 3
  expect tab.texts(css(".rider.top .squid")) == ["3"]
  expect tab.texts(css(".rider.middle .whale")) == ["6"]
  expect tab.texts(css(".rider.bottom .crab")) == ["1"]

  // Two o'clock is 256 sin 60° to the right of the hub, and 64 cos 60° above it.
  expect tab.attribute(css(".rider.middle"), "transform") == "translate(221.7 458.0)"
}
