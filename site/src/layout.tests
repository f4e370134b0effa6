// Whatever the window's size, the controls have to stay put, and what's written has to be legible.
import test_tabs { BrowserTab, css, wait }
import ./tabs { open_five_jobs, scope }

with test_tabs

test "on a phone, the chart stays under a finger that taps an empty band" {
  tab = open_five_jobs()
  tab.resize(390, 800)
  tab.scroll_by(css("h1"), 0.0, 500.0)
  wait(1s)
  plot = css("#by-distance .plot")
  before = tab.bounding_box(plot)
  tab.tap(css("#by-distance .column:nth-child(2)"))
  wait(1s)
  expect scope(tab)[0] == "0 of 5 jobs"
  expect (tab.bounding_box(plot).y - before.y).abs() <= 1.0
}
