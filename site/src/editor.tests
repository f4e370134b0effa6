import test_tabs { BrowserTab, css, wait }
import ./tabs { open_five_jobs, scope }

with test_tabs

// Presses Undo until it's no longer offered. The newest toast is the first in the list.
fn undo_everything(tab: BrowserTab, oldest_first: Bool) {
  undo = css(".toast:{if oldest_first { "last" } else { "first" }}-child button", text: "Undo")
  while tab.is_visible(undo) {
    tab.click(undo)
    wait(1s)
  }
}

test "his own jobs come back after a double click on Make up new weeks" {
  tab = open_five_jobs()
  tab.double_click("Make up new weeks")
  undo_everything(tab, true)
  expect scope(tab) == ["All 5 jobs"]
}
