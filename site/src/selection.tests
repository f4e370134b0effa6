// What becomes of brushes and picks when the jobs change.
import test_tabs { BrowserTab, css, open_tab }
import ./rules/spreadsheets { file_of, four_rows }
import ./tabs { load, open_four_jobs, open_rows, scope, set_minutes, verdict }

with test_tabs

fn summary(tab: BrowserTab) -> Text { (scope(tab) + verdict(tab)).join(" | ") }

fn plot(chart: Measure) -> Text { css("#by-{chart.name} .plot") }

fn band_x(tab: BrowserTab, chart: Measure, band: Int) -> F64 {
  tab.bounding_box(plot(chart)).width * (F64(band) + 0.5) / F64(chart.band_count)
}

fn point_at_band(tab: BrowserTab, chart: Measure, band: Int) {
  tab.point_at(plot(chart), band_x(tab, chart, band), 20.0)
}

fn press_band(tab: BrowserTab, chart: Measure, band: Int) {
  point_at_band(tab, chart, band)
  tab.pointer_down()
}

fn drag_bands(tab: BrowserTab, chart: Measure, from: Int, to: Int) {
  press_band(tab, chart, from)
  point_at_band(tab, chart, to)
  tab.pointer_up()
}

fn click_band(tab: BrowserTab, chart: Measure, band: Int) { drag_bands(tab, chart, band, band) }

fn title(chart: Measure) -> Str {
  if chart == :distance { "Distance" } else { "Job size" }
}

// The ways to use a chart, and end with every band selected.
type Gesture = click_twice | scroll | escape | drag_across | slide_back

fn Gesture.make(self, tab: BrowserTab, chart: Measure) {
  match self {
    :click_twice => for _ in 0..2 { click_band(tab, chart, 1) }
    :scroll => {
      tab.finger_down(plot(chart), band_x(tab, chart, 1), 150.0)
      tab.finger_move(plot(chart), band_x(tab, chart, 1), 20.0)
      tab.finger_up()
    }
    :escape => {
      press_band(tab, chart, 1)
      point_at_band(tab, chart, 3)
      tab.press("escape")
      tab.pointer_up()
    }
    :drag_across => drag_bands(tab, chart, 0, chart.band_count - 1)
    :slide_back => for key in ["left", "right"] { tab.press_in("{title(chart)} up to", key) }
  }
}

test "with every band of Job size selected, a longer job is taken in" {
  tab = open_four_jobs()
  each(Gesture.click_twice, :scroll, :escape, :drag_across, :slide_back).make(tab, :size)
  set_minutes(tab, "Dunn Quarry", 300)
  expect summary(tab) == "All 4 jobs | $76.46 | None needed"
}

test "with every band of Distance selected, a farther job is taken in" {
  // The bands go from 4 miles to 7, so the chart's old end is still the edge of one.
  tab = open_rows(four_rows[..2])
  each(Gesture.click_twice, :scroll, :escape, :drag_across, :slide_back).make(tab, :distance)
  other = open_tab("/")
  load(other, file_of(four_rows[..2] + ["2026-06-09,Far Farm,30,19,Gates,60,,,,,,,"]))
  other.click("Replace")
  expect scope(tab) == ["All 3 jobs"]
}

test "a brush that comes to cover the whole chart doesn't leave out a later job" {
  tab = open_four_jobs()
  set_minutes(tab, "Dunn Quarry", 300)
  drag_bands(tab, :size, 0, 3)
  expect scope(tab) == ["3 of 4 jobs", "Up to 4 h"]
  tab.click("Mon, Jun 8")
  tab.click(css(".shares button", text: "Dunn Quarry"))
  tab.type("Minutes at the torch", "90")
  tab.click("Save")
  expect summary(tab) == "All 4 jobs | $56.54 | $26"
  set_minutes(tab, "Dunn Quarry", 300)
  expect summary(tab) == "All 4 jobs | $76.46 | None needed"
}

test "a brush that was let go stays gone through a later change, or an Undo" {
  tab = open_four_jobs()
  click_band(tab, :size, 1)
  expect summary(tab) == "3 of 4 jobs | Over ½, up to 1 h | $53.04 | $30"
  set_minutes(tab, "Cole Dairy", 300)
  expect summary(tab) == "All 4 jobs | $78.92 | None needed"
  if each(true, false) {
    set_minutes(tab, "Cole Dairy", 200)
    expect summary(tab) == "All 4 jobs | $72.17 | None needed"
  } else {
    tab.click("Undo")
    expect summary(tab) == "All 4 jobs | $56.54 | $26"
  }
}

test "a brush that still covers whole bands stays" {
  tab = open_four_jobs()
  drag_bands(tab, :size, 0, 1)
  set_minutes(tab, "Cole Dairy", 300)
  expect summary(tab) == "2 of 4 jobs | Up to 1 h | $46.46 | $47"
}

test "a pick that was let go stays gone when its name comes back, even in a hidden tab" {
  tab = open_tab("/")
  tab.click(css(each(".rank[data-customer='Hollis Dairy']", ".tile[data-kind='Stainless']")))
  is_hidden = each(false, true)
  if is_hidden { tab.hide() }
  other = open_four_jobs()
  if not is_hidden { expect scope(tab) == ["All 4 jobs"] }
  other.click("Make up new weeks")
  other.click("Replace")
  tab.show()
  expect scope(tab) == scope(other) and scope(tab).size == 1
}

test "calling a drag off doesn't bring back a brush that was let go during it" {
  tab = open_four_jobs()
  other = open_tab("/")
  click_band(tab, :size, 1)
  press_band(tab, :size, 2)
  if each(true, false) {
    set_minutes(other, "Cole Dairy", 300)
    other.click("Undo")
  } else {
    tab.press_in("Show all", "enter")
  }

  tab.fire_event(plot(:size), "pointercancel")
  expect summary(tab) == "All 4 jobs | $56.54 | $26"
}
