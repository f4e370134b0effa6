// What the page tests share.
import json
import random
import test_tabs { BoundingBox, BrowserTab, css, open_blank_tab, open_tab }
import ./rules/diaries
import ./rules/filter { Measure }
import ./rules/season { Season }
import ./rules/spreadsheets { file_of, four_rows, june_rows }

// Opens the season at the round prices.
pub fn open_with(season: Season, has_touch: Bool = false) -> BrowserTab {
  tab = open_blank_tab()
  if has_touch { tab.add_touch_screen() }
  tab.visit("/")
  tab.store(:local, "season", json.encode(season))
  tab.store(:local, "prices", json.encode(diaries.round_prices))
  tab
}

// At those prices, the five jobs come to this:
//
//     Job        Miles out  Torch  All time  Billed  Truck   Hourly
//     1 dairy    18         120    156       $200    $9      $73.46
//     2 dairy    18         60     96        $100    $9      $56.87
//     3 diner    4          30     38        $50     $2      $75.78
//     4 marina   27         90     393       $150    $59.50  $13.81
//     5 school   11         240    262       $400    $5.50   $90.34
pub fn open_five_jobs() -> BrowserTab { open_with(diaries.five_jobs()) }

pub fn load(tab: BrowserTab, file: Str) {
  tab.add_file("mine.csv", "text/csv", file)
  tab.type(css("input[type=file]"), "mine.csv")
}

// Loads the file on a fresh page, with its usual prices.
pub fn open_file(file: Str) -> BrowserTab {
  tab = open_tab("/")
  load(tab, file)
  tab
}

pub fn open_rows(rows: [Text]) -> BrowserTab { open_file(file_of(rows)) }
pub fn open_four_jobs() -> BrowserTab { open_rows(four_rows) }
pub fn open_june() -> BrowserTab { open_rows(june_rows) }

pub const june_verdict: List<Text> = ["$59.53", "$37"]

// What the browser has stored, as "season" or as "prices".
pub fn saved(tab: BrowserTab, key: Str) -> Text {
  tab.stored(:local, key) else panic("nothing is saved as {key}")
}

// Presses Save jobs, and returns the file.
pub fn saved_file(tab: BrowserTab) -> Text {
  tab.click("Save jobs")
  tab.downloads().last()?.text() else panic("a file is saved")
}

pub fn set_minutes(tab: BrowserTab, customer: Str, minutes: Int) {
  tab.click(css(".jobs button", text: customer))
  tab.type("Minutes at the torch", "{minutes}")
  tab.click("Save")
}

pub fn plot(chart: Measure) -> Text { css("#by-{chart.name} .plot") }

// Where the middle of a band is, from the left of its chart.
pub fn band_x(tab: BrowserTab, chart: Measure, band: Int) -> F64 {
  tab.bounding_box(plot(chart)).width * (F64(band) + 0.5) / F64(chart.band_count)
}

pub fn point_at_band(tab: BrowserTab, chart: Measure, band: Int) {
  tab.point_at(plot(chart), band_x(tab, chart, band), 20.0)
}

pub fn press_band(tab: BrowserTab, chart: Measure, band: Int) {
  point_at_band(tab, chart, band)
  tab.pointer_down()
}

pub fn drag_bands(tab: BrowserTab, chart: Measure, from: Int, to: Int) {
  press_band(tab, chart, from)
  point_at_band(tab, chart, to)
  tab.pointer_up()
}

pub fn click_band(tab: BrowserTab, chart: Measure, band: Int) { drag_bands(tab, chart, band, band) }

// The hourly rate and the fee.
pub fn verdict(tab: BrowserTab) -> List<Text> { tab.texts(css("#hourly, #fee")) }

// How many jobs are selected, and by what.
pub fn scope(tab: BrowserTab) -> List<Text> { tab.texts(css("#scope, .pill")) }

// The lines of the open day's table: a stop, why it was made, its time alone, its share and its
// cost.
pub fn shares(tab: BrowserTab) -> List<Text> {
  lines(tab.texts(css(".shares :is(.name, small, .alone, .share, .cost)")), 5)
}

// Each customer, with their hourly rate.
pub fn ranking(tab: BrowserTab) -> List<Text> {
  lines(tab.texts(css(".rank :is(.name, .hourly)")), 2)
}

pub fn bad_rows(tab: BrowserTab) -> List<Text> { tab.texts(css("#bad-rows li")) }

// Whether he's being asked before his jobs are replaced.
pub fn is_asking(tab: BrowserTab) -> Bool { tab.count(css("dialog.confirm")) == 1 }

pub fn job_rows(tab: BrowserTab) -> List<Text> { lines(tab.texts(css(".jobs .figure")), 9) }

pub fn lines(cells: [Text], per_line: Int) -> List<Text> {
  List.filled_by(
    cells.size / per_line,
    line => cells[line * per_line..(line + 1) * per_line].join(" | "),
  )
}

pub fn enter(tab: BrowserTab, field: Str, text: Str) {
  tab.type(field, text)
  tab.press("enter")
}

// Whether any two of the elements are drawn over each other, by more than a rounding error.
pub fn has_overlaps(tab: BrowserTab, selector: Str) -> Bool {
  boxes = tab.bounding_boxes(css(selector))
    .map(box => BoundingBox { ..box, width: box.width - 0.5, height: box.height - 0.5 })
  for index, box in boxes {
    if boxes[..index].any(other => other.overlaps(box)) { return true }
  }

  false
}

pub fn one_of<T: Copy + Owned>(edit rng: random.Rng, choices: [T]) -> T {
  choices[rng.below(choices.size)]
}
