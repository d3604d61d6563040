import test_tabs { BrowserTab, css, wait }
import ./attempt { Step, finished, played }
import ./chain { Force, links }
import ./player { Device, choose_by_mouse, open_game, wide }
import ./ride { Deck, Ride }
import ./tour

fn expect_apart(chain: [Link], frame: Frame, width: F64) {
  found = places(chain, frame)
  expect found.size == chain.size
  for at, place in found {
    expect place.x.abs() < 135.0 and place.y.abs() < 115.0
    expect found[..at].all(
      other => (other.x - place.x).abs() > width or (other.y - place.y).abs() > 20.0
    )
  }
}

fn expect_both_apart(ride: Ride) {
  for (force, width) in [(Force.pull, 10.0), (Force.rock, 30.0)] {
    chain = links(ride, Deck.all.map(deck => F64(ride.turn_of(deck))), force)
    expect_apart(chain, Frame.around(chain, vec2(206.0, 166.0)), width)
  }
}

test "the labels are apart on every solved ride" {
  set_time_limit(120s)
  for number in 1..=tour.last_ride { expect_both_apart(finished(number).ride) }
}

test "the labels are apart however the fullest ride is arranged" (steps: List<Step>) {
  expect_both_apart(played(12, steps).ride)
}

test "there's room for eleven labels that all want one corner" {
  corner = vec2(each(-103.0, 103.0), each(-83.0, 83.0))
  chain = List.filled_by(11, animal => Link {
    animal,
    deck: :top,
    label: "1×3",
    from: corner,
    to: corner,
  })

  expect_apart(chain, Frame { middle: vec2(0.0, 0.0), scale: 1.0 }, 30.0)
}

pub fn expect_drawn_apart(tab: BrowserTab) {
  boxes = tab.bounding_boxes(css(".force-rock .weight"))
  expect not boxes.is_empty()
  for at, box in boxes { expect not boxes[..at].any(other => other.overlaps(box)) }
}

test "as they're drawn, no two labels of the rocking chain overlap" with test_tabs {
  set_time_limit(120s)
  tab = open_game(device: Device { ..wide, skips_frames: true })
  choose_by_mouse(tab, each(11, 12))
  while tab.count(css(".start.ready")) == 0 { tab.press("h") }
  wait(2s)
  for (width, height) in [(1366, 860), (1280, 720), (390, 800)] {
    tab.resize(width, height)
    expect_drawn_apart(tab)
  }
}
