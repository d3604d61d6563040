// The saved game in the browser's storage, which other tabs write too.
//
// A killed browser can lose a minute of `:local`, so each save also goes to a spare copy in
// `:unsent`, which Stet puts back a moment after the page opens. Saves are counted in both places,
// and the spare has the higher count only if a crash has taken some from the other.
//
// An earlier version that's opened again, as after a rollback, drops gold and help from both
// copies. So those marks are also kept under a key that it doesn't know.
import json { Json }
import page { StorageArea }
import storage
import ./progress { Marks, Progress }
import ./tour { RideNumber }

const game_key = "sea-carousel"
const count_key = "sea-carousel-count"
const spare_key = "sea-carousel-spare"
const marks_key = "sea-carousel-marks"

pub data Spare { count: Int = 0, game: Progress = Progress() }
pub Spare is Json

// A slot's own notice would lie over the buttons, so the queue tells of `has_failed` in its place.
live game_slot = storage.slot(game_key, Progress(), from_text: Progress.read, shows_notice: false)
live count_slot = storage.slot(count_key, 0, shows_notice: false)
live spare_slot = storage.slot(spare_key, Spare {}, area: :unsent, shows_notice: false)
live marks_slot = storage.slot(marks_key, Marks(), area: :unsent, shows_notice: false)

pub helper watch(on.change) {
  live texts = storage.watch(game_key, on.outside_change: on.change())
}

pub data Stored { game: Progress?, count: Int, spare: Spare?, marks: Marks? }

fn read() -> Stored {
  game = latest(@game_slot.found, @game_slot.has_failed, :local, game_key, Progress.read)
  spare =
    latest(@spare_slot.found, @spare_slot.has_failed, :unsent, spare_key, json.try_decode<Spare>)
  marks =
    latest(@marks_slot.found, @marks_slot.has_failed, :unsent, marks_key, json.try_decode<Marks>)
  Stored { game, count: text(:local, count_key).to_int() else 0, spare, marks }
}

// A slot that has failed to save no longer takes what other tabs save, so then this reads its text.
fn latest<T: Copy + Owned>(
  found: T?,
  has_failed: Bool,
  area: StorageArea,
  key: Str,
  from_text: fn(Str) -> T?,
) -> T? {
  if has_failed { from_text(text(area, key)) } else { found }
}

fn text(area: StorageArea, key: Str) -> Text { Storage.get(area, key) else "" }

fn Stored.is_spare_newer(self) -> Bool {
  @spare is some(spare) and (@game is none or spare.count > @count)
}

// This decides which copy wins. A ride's arrangement comes from the first of these that has one:
// this tab's `unsaved` work, the newer copy, the older copy, and what the tab has `known` till now.
// A star in any of them counts, or in the marks, and so does a clue that no later try has followed.
fn Stored.merged(self, known: Progress, unsaved: Progress?) -> Progress {
  game = @game else known
  var merged = match @spare {
    none => game.over(known)
    some(spare) if @is_spare_newer() => spare.game.over(game).over(known)
    some(spare) => game.over(spare.game).over(known)
  }

  if @marks is some(marks) { merged = merged.with_marks(marks) }
  if unsaved is some(work) { merged = work.over(merged) }
  merged
}

// What's stored, without anything that only this tab has.
fn Stored.alone(self) -> Progress { @merged(Progress(), none) }

var stored = read()

// The saved game as it was last read, with this tab's unsaved work.
pub var progress = @stored.alone()

// The rides that this tab has played since its last save that had room.
var unsaved: Progress? = none
pub var has_failed = false
var has_played = false

// Whether the page may have opened on a game that a crash had set back.
pub live is_recovering = @stored.is_spare_newer() and not @has_played

// Whether this is a new game only because the saved one couldn't be read.
pub live is_lost = @game_slot.is_unreadable and @stored.spare is none and not @has_played

// A browser has no lock on its texts, so a tab that saved just as this one did may have replaced a
// star or a clue. That's saved again at once, since this tab may be closed without another step.
pub fn refresh() {
  read_again()
  save_again_if(@stored.alone().lacks(@progress))
  check_each_copy()
}

// This waits, since one copy is also behind the other in the middle of another tab's save.
action check_each_copy() {
  restart if running

  await sleep(500ms)
  read_again()
  save_again_if((@stored.game else Progress()).lacks(@progress))
  save_again_if((@stored.spare?.game else Progress()).lacks(@progress))
  save_again_if((@stored.marks else Marks()).lacks(@progress.marks()))
}

// While storage is full, the save is left to the player's next step.
fn save_again_if(is_lacking: Bool) {
  if is_lacking and not @has_failed { save() }
}

fn read_again() {
  @game_slot.read_again()
  @spare_slot.read_again()
  @marks_slot.read_again()
  @stored = read()
  @progress = @stored.merged(@progress, @unsaved)
}

// Saves the rides in `work`, and any that couldn't be saved before. The others stay as they are.
pub fn add(work: Progress) {
  @has_played = true
  @unsaved = work.over(@unsaved else Progress())
  save()
}

// Stops at the first text that has no room, so that the count never vouches for an older game.
fn save() {
  read_again()

  // The sum wraps, so that a count that was edited by hand can't stop the game from saving.
  (game, count) = (@progress, max(@stored.count, @stored.spare?.count else 0) +% 1)
  @has_failed = not (write_game(game)
    and write_count(count)
    and write_spare(Spare { count, game })
    and write_marks(game.marks()))
  if not @has_failed { @unsaved = none }
}

// An earlier version of the page kept no spare. This isn't counted as a save, or it could seem
// newer than one that's about to be put back.
task make_spare {
  read_again()
  if not @stored.is_spare_newer() and @progress != (@stored.spare?.game else Progress()) {
    _ = write_spare(Spare { count: @stored.count, game: @progress })
  }
}

// The claims in app.stet are about what these four are given, so they must do nothing else.
fn write_game(game: Progress) -> Bool {
  @game_slot.set(game)
  not @game_slot.has_failed
}

fn write_count(count: Int) -> Bool {
  @count_slot.set(count)
  not @count_slot.has_failed
}

fn write_spare(spare: Spare) -> Bool {
  @spare_slot.set(spare)
  not @spare_slot.has_failed
}

fn write_marks(marks: Marks) -> Bool {
  @marks_slot.set(marks)
  not @marks_slot.has_failed
}

pub spec fn keeps_passes(stored: Stored, written: Progress) -> Bool {
  every number: RideNumber {
    if (stored.game is some(game) and game.has_passed(number))
        or (stored.spare is some(spare) and spare.game.has_passed(number)) {
      written.has_passed(number)
    }
  }
}

pub spec fn keeps_golds(stored: Stored, written: Progress) -> Bool {
  every number: RideNumber {
    if has_gold_anywhere(stored, number) { written.has_gold(number) }
  }
}

pub spec fn marks_keep_golds(stored: Stored, written: Marks) -> Bool {
  every number: RideNumber {
    if has_gold_anywhere(stored, number) { written.has_gold(number) }
  }
}

spec fn has_gold_anywhere(stored: Stored, number: RideNumber) -> Bool {
  (stored.game is some(game) and game.has_gold(number))
    or (stored.spare is some(spare) and spare.game.has_gold(number))
    or (stored.marks is some(marks) and marks.has_gold(number))
}
