// The ride that's being played.
import extra/undo { History }
import ./attempt { Attempt }
import ./balance { inspect }
import ./hint { Clue }
import ./organ
import ./progress { Progress }
import ./ride { Move }
import ./saves
import ./tour { RideNumber }
import ./words

pub data Notice { text: Text, is_refusal: Bool = false }

live other_tabs = saves.watch(on.change: catch_up())

pub live progress = saves.progress

var attempt = @progress.resume(@progress.last_ride)
pub live number = @attempt.number
pub live ride = @attempt.ride
pub live is_helped = @attempt.is_helped
pub live puzzle = tour.puzzle(@number)
pub var history = History<Attempt>.new()

// It's a whole attempt, so that hinted moves are still marked as helped after a Reset.
var bookmark: Attempt? = none
pub live can_go_back = @bookmark is some(kept) and kept.ride != @ride

// What the last step did, or why it couldn't be taken.
pub var notice: Notice? = none

// The inspector's word on the ride as it stands. Any change withdraws it.
var is_inspected = false
pub live verdict = if @is_inspected { some(inspect(@ride)) } else { none }
pub var is_spinning = false

pub live has_passed = @verdict == :passes
pub live next_number = RideNumber.of(@number + 1)

// An animal that has been picked up, and hasn't moved yet.
pub var held: Size? = none

// The latest clue, whose aim stays on show. Its move is on offer only until the ride changes.
pub var clue: Clue? = none
pub var offered_move: Move? = none

pub fn open(ride_number: RideNumber) {
  catch_up()
  @notice = none
  @held = none
  @history.clear()
  forget_clue()
  if ride_number != @number { @bookmark = none }
  show_without_saving(@progress.resume(ride_number))
  save(Progress.remember)
}

// A tab that was frozen has missed the others' saves. Each step begins with this, or it would be
// taken on a stale ride, and saved over their work.
fn catch_up() {
  saves.refresh()
  latest = @progress.resume(@number)
  if latest == @attempt { return }

  // Another tab's clue has moved nothing, so it doesn't interrupt this one.
  if latest == @attempt.helped() {
    @attempt = latest
    return
  }

  if latest.try_number != @attempt.try_number { forget_clue() }
  @held = none
  @history.clear()
  show_without_saving(latest)
  say("This ride was changed in another tab.")
}

// `remember` is how the ride goes into the saved game, which decides whether it may earn a star.
fn save(remember: fn(edit Progress, Attempt)) {
  var work = Progress()
  remember(edit work, @attempt)
  saves.add(work)
}

// Puts an attempt on the page, and withdraws the verdict.
fn show_without_saving(next: Attempt) {
  if next.ride != @ride { @offered_move = none }
  @attempt = next
  @is_inspected = false
  @is_spinning = false
}

// Shows and saves an attempt, as one more step for Undo to take back.
fn take_new_step(next: Attempt) {
  if next != @attempt { @history.record(@attempt) }
  show_without_saving(next)
  save(Progress.remember)
}

// Shows and saves an arrangement that Undo or Redo has kept, and adds no step.
fn retrace_step(kept: Attempt, text: Str) {
  @held = none
  show_without_saving(@attempt.back_to(kept))
  save(Progress.remember)
  say(text)
}

pub fn start() {
  catch_up()
  @held = none
  @notice = none
  @is_inspected = true
  @is_spinning = @ride.waiting_count() == 0
  save(Progress.remember_start)
}

pub fn stop_spinning() { @is_spinning = false }

task play_music {
  run while @is_spinning

  await organ.waltz(@has_passed)
}

// Returns false, and says why, if the move is against the rules.
pub fn play(move: Move) -> ignorable Bool {
  catch_up()
  next = @attempt.after(move) catch refusal {
    refuse(words.reason(refusal))
    return false
  }

  @notice = Notice { text: words.report(@ride, move) }
  take_new_step(next)
  if move is :seat(animal, _) { organ.land(@ride.animals[animal].weight) } else { organ.tick() }

  // A deck can be turned with an animal in hand, to bring a sound mount round.
  if move is not :turn(_, _) { @held = none }
  true
}

pub fn take_hint() {
  catch_up()
  let_go()
  move = @offered_move else return give_clue()
  report = words.report(@ride, move)
  if play(move) { say("Hint: {report}") }
}

fn give_clue() {
  given = hint.clue(@puzzle, @ride) else return say("It’s balanced. Start the ride!")
  @attempt = @attempt.helped()
  @clue = given
  @offered_move = given.move
  save(Progress.remember)
  say(words.clue(given))
}

fn forget_clue() {
  @clue = none
  @offered_move = none
}

pub fn reset() {
  catch_up()
  let_go()
  forget_clue()
  take_new_step(@attempt.reset())
  say("The ride is back as it began.")
}

pub fn undo() {
  catch_up()
  var earlier = copy @attempt
  if @history.undo(edit earlier) { retrace_step(earlier, "Undone.") }
}

pub fn redo() {
  catch_up()
  var later = copy @attempt
  if @history.redo(edit later) { retrace_step(later, "Redone.") }
}

// This doesn't catch up, since the ride that the player wants to keep is the one that they can see.
pub fn set_bookmark() {
  @bookmark = @attempt
  say("Bookmarked.")
}

// Returns false if there's nowhere to go back to.
pub fn go_back() -> Bool {
  kept = @bookmark else return false
  catch_up()
  if not @can_go_back { return false }
  @held = none
  take_new_step(@attempt.back_to(kept))
  say("Back at your bookmark.")
  true
}

pub fn pick_up(animal: Size) {
  catch_up()
  stop_spinning()
  @held = animal
  say("Choose a mount for {words.animal_name(@ride.animals[animal])}.")
}

pub fn let_go() {
  animal = @held else return
  @held = none
  if @notice?.is_refusal != true {
    say("You let go of {words.animal_name(@ride.animals[animal])}.")
  }
}

pub fn say(text: Str) { @notice = Notice { text } }
pub fn refuse(text: Str) { @notice = Notice { text, is_refusal: true } }
