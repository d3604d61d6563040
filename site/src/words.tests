test finding {
  :waiting(1) => "Not yet: 1 animal is still waiting to board."
  :pulls      => "Failed: the rocking cancels, but the ride pulls sideways."
}

test species {
  1 => :crab
  2 => :crab
  3 => :squid
  5 => :squid
  6 => :whale
  9 => :whale
}
