// Where the decks are drawn. A turn happens at once in the rules, and the picture glides after it.
import ./balance { balance_of }
import ./game
import ./hand
import ./layout { shorter_way }
import ./ride { Deck }
import ./spin { Pose }

// Each deck's turn in hours, from the top down.
live targets = Deck.all.map(deck => F64(game.ride.turn_of(deck)) + hand.twist_of(deck))
pub var turns = @targets

task glide {
  run while @turns != @targets

  var last_frame = await Window.next_frame()
  loop {
    now = await Window.next_frame()
    share = if is_reduced() { 1.0 } else { 1.0 - ((last_frame - now) / 70.0).exp() }
    last_frame = now
    @turns = Deck.all.map(deck => toward(@turns[Int(deck)], @targets[Int(deck)], share))
  }
}

var last_pose = Pose {}
pub live pose = if game.is_spinning { @last_pose } else { Pose {} }

task go_round {
  run while game.is_spinning

  @last_pose = Pose {}
  if not is_reduced() {
    var last_frame = await Window.next_frame(), elapsed = 0.0
    while elapsed < spin.seconds {
      now = await Window.next_frame()
      elapsed += (now - last_frame) / 1000.0
      last_frame = now
      @last_pose = spin.pose(balance_of(game.ride), elapsed)
    }
  }

  game.stop_spinning()
}

fn is_reduced() -> Bool { Window.matches_media("(prefers-reduced-motion: reduce)") }

// Goes a share of the shorter way round, and lands exactly on the target once it's close.
fn toward(turn: F64, target: F64, share: F64) -> F64 {
  left = shorter_way(turn, target) * (1.0 - share)
  if left.abs() < 0.005 { target } else { target - left }
}
