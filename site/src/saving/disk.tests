// Helpers that stand in for a crash, and for two tabs that save at once.
import test_tabs { BrowserTab, TabStorageArea }
import ../player { open_game }

// One area's keys and texts.
pub type Texts = List<(Text, Text?)>

// The game is in `local`, and the spare and the marks are in `unsent`.
pub data Disk { local: Texts = [], unsent: Texts = [] }

pub fn Disk.only(self, area: TabStorageArea) -> Disk {
  if area == :local { Disk { local: @local } } else { Disk { unsent: @unsent } }
}

fn texts_in(tab: BrowserTab, area: TabStorageArea) -> Texts {
  tab.stored_keys(area).map(name => (name, tab.stored(area, name)))
}

// What a killed browser would have if it last wrote its texts to disk now.
pub fn flush(tab: BrowserTab) -> Disk {
  Disk { local: texts_in(tab, :local), unsent: texts_in(tab, :unsent) }
}

// The page opens on what was flushed, as it does after a crash.
pub fn open_flushed(disk: Disk) -> BrowserTab {
  tab = open_game(browser: "restarted")
  for (name, text) in disk.local { tab.store(:local, name, text, is_heard: false) }
  for (name, text) in disk.unsent { tab.store(:unsent, name, text, is_heard: false) }
  tab.reload()
  tab
}

// A moment later, Stet puts back `:unsent`, and nothing else.
pub fn put_back(tab: BrowserTab, killed: BrowserTab) { overwrite_area(tab, killed, :unsent) }

// The other tab is in a browser of its own, so that it has seen none of this one's saves.
pub fn overwrite(tab: BrowserTab, other: BrowserTab, is_heard: Bool = true) {
  for area in [TabStorageArea.local, :unsent] {
    overwrite_area(tab, other, area, is_heard: is_heard)
  }
}

pub fn overwrite_area(
  tab: BrowserTab,
  other: BrowserTab,
  area: TabStorageArea,
  is_heard: Bool = true,
) {
  for (name, text) in texts_in(other, area) { tab.store(area, name, text, is_heard: is_heard) }
}
