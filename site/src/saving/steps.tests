// Helpers for a test that tries each kind of step.
import test_tabs { BrowserTab }
import ../player { choose_by_keys, mount, press_buttons, press_keys }

// All that a player can do that ends in a save.
pub type Step =
  | turn
  | arrow
  | seat
  | call_back
  | undo
  | redo
  | reset
  | go_back
  | hint
  | start
  | open

pub fn take_step(tab: BrowserTab, step: Step) {
  match step {
    :turn => tab.press("a")
    :arrow => tab.press_in("Turn the middle deck clockwise", "enter")
    :seat => press_buttons(tab, [mount("bottom-1"), mount("top-0")])
    :call_back => tab.press_in("Call back crab 1", "enter")
    :undo => tab.press("ctrl+z")
    :redo => tab.press("ctrl+shift+z")
    :reset => tab.press_in("Reset", "enter")
    :go_back => tab.press("r")
    :hint => tab.press("h")
    :start => tab.press("g")
    :open => choose_by_keys(tab, 2)
  }
}

// On ride 1, this seats the crab, and gives Undo, Redo, Reset and Go back something to do.
pub fn allow_every_step(tab: BrowserTab) {
  press_buttons(tab, ["Pick up crab 1", mount("bottom-1")])
  press_keys(tab, "b q q ctrl+z")
}
