// The saved game in the browser's storage, which other tabs write too.
import storage
import ./progress { Progress }

const key = "sea-carousel"

// Only for writing, since a slot that has failed to save no longer reads what other tabs save.
live saved = storage.slot(key, Progress(), from_text: Progress.read)

// The saved game as it was last read, with this tab's unsaved work.
pub var progress = read() else Progress()

// The rides that this tab has played since its last save that had room.
var unsaved: Progress? = none

pub helper watch(on.change) {
  live texts = storage.watch(key, on.outside_change: on.change())
}

fn read() -> Progress? { Progress.read(try Storage.get(:local, key)) }

pub fn read_again() {
  if read() is some(stored) { @progress = stored.over(@progress) }
  if @unsaved is some(work) { @progress = work.over(@progress) }
}

// Saves the rides in `work`, and any that couldn't be saved before. The others stay as they are.
pub fn add(work: Progress) {
  @unsaved = work.over(@unsaved else Progress())
  read_again()
  @saved.set(@progress)
  if not @saved.has_failed { @unsaved = none }
}
