test finding {
  :waiting(1) => "Not yet: 1 animal is still waiting to board."
  :pulls      => "Failed: the rocking cancels, but the ride pulls sideways."
}
