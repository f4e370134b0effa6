// Whatever the window's size, the controls have to stay put, and what's written has to be legible.
import test_tabs { BrowserTab, css, wait }
import ./rules/cast { Customer, Kind }
import ./rules/diaries { five_jobs }
import ./rules/spreadsheets { a_years_work, file_of, june_rows, three_bad_rows }
import ./tabs { enter, has_overlaps, load, open_file, open_five_jobs, open_with, plot, scope }

with test_tabs

// A field cuts its text short without overflowing. A date and its button need this width.
const date_width = 150.0

test "on a phone, the chart stays under a finger that taps an empty band" {
  tab = open_five_jobs()
  tab.resize(390, 800)
  tab.scroll_by(css("h1"), 0.0, 500.0)
  wait(1s)
  before = tab.bounding_box(plot(:distance))
  tab.tap(css("#by-distance .column:nth-child(2)"))
  wait(1s)
  expect scope(tab)[0] == "0 of 5 jobs"
  expect (tab.bounding_box(plot(:distance)).y - before.y).abs() <= 1.0
}

// Takes the step, and says how far that moved the distance chart.
fn shift(tab: BrowserTab, step: fn()) -> F64 {
  before = tab.bounding_box(plot(:distance)).y
  step()
  wait(1s)
  (tab.bounding_box(plot(:distance)).y - before).abs()
}

test "no selection moves the charts, at any size of window" {
  set_time_limit(120s)
  tab = open_five_jobs()
  (width, height) = each((320, 640), (390, 800), (600, 960), (820, 1180), (1280, 800))
  tab.resize(width, height)
  tab.scroll_by(css("h1"), 0.0, each(0.0, 500.0))
  wait(1s)

  // These events don't scroll, as a click would. The selection has no jobs, then needs no fee, then
  // needs one, and ends with more labels than fit on a line.
  for customer in Customer.all[1..] {
    expect shift(tab, () => tab.fire_event(css(".rank[data-customer='{customer.label}']"), "click"))
      <= 1.0
  }

  for kind in Kind.all {
    expect shift(tab, () => tab.fire_event(css(".tile[data-kind='{kind.label}']"), "click")) <= 1.0
  }

  expect tab.count(css(".pill")) == 17
}

fn is_behind_the_bar(tab: BrowserTab, target: Str) -> Bool {
  tab.bounding_box(target).overlaps(tab.bounding_box(css(".phone-bar")))
}

test "in a narrow window, Make up new weeks is in sight when Tab reaches it" {
  tab = open_five_jobs()
  tab.resize(700, 740)
  for _ in 0..6 { tab.press("tab") }
  expect tab.is_focused("Make up new weeks") and not is_behind_the_bar(tab, "Make up new weeks")
}

test "in a narrow window, every control is in sight when Tab reaches it" {
  set_time_limit(120s)
  tab = open_five_jobs()
  tab.resize(each(360, 700), 600)
  tab.click("Wed, Mar 4")
  tab.focus("Torch rate")
  while not tab.is_focused("Rows per page") {
    tab.press("tab")
    expect not is_behind_the_bar(tab, css(":focus"))
  }
}

test "on a phone, a torch rate of $100 can be read" {
  tab = open_five_jobs()
  tab.resize(360, 740)
  expect not tab.overflows_horizontally("Torch rate")
}

test "on a phone, the form shows the job's whole date" {
  tab = open_five_jobs()
  tab.resize(360, 740)
  tab.click("Try a job on this day")
  expect tab.bounding_box("Done on").width >= date_width
}

test "a target as high as the torch rate isn't written over a chart's first figure" {
  tab = open_five_jobs()
  enter(tab, "Target", "100")
  label = tab.bounding_box(css("#by-distance .target span"))
  expect not label.overlaps(tab.bounding_box(css("#by-distance .column:first-child .figure")))
}

test "no price, figure or date is cut off or written over, whatever the prices and the window" {
  set_time_limit(120s)

  // A touch screen's fields have larger text.
  tab = open_with(five_jobs(), has_touch: each(true, false))

  // These put the target and $0 at the top of the scale, at its foot, and next to each other.
  (torch, truck, target) = each((500, 0, 500), (1, 500, 1), (100, 200, 1), (100, 50, 60))
  enter(tab, "Torch rate", "{torch}")
  enter(tab, "Truck cost", "{truck}")
  enter(tab, "Target", "{target}")
  for width in [320, 360, 430, 600, 840, 1280] {
    tab.resize(width, 800)
    wait(1s)
    expect not tab.overflows_horizontally(css(".toolbar input, .column .figure, .rank"))
    labels = tab.bounding_boxes(css(".column .figure, .guide span"))
    for index, label in labels {
      expect not labels[..index].any(other => other.overlaps(label))
    }

    tab.press_in("Try a job on this day", "enter")
    wait(1s)
    expect tab.bounding_boxes(css("dialog :is(select, [type=date])"))
      .all(box => box.width >= date_width)
    tab.press("escape")
  }
}

test "on a phone, a refused file's reasons are brought into sight" {
  tab = open_five_jobs()
  tab.resize(360, 740)
  load(tab, file_of(june_rows + three_bad_rows))
  wait(1s)
  reasons = tab.bounding_box(css("#bad-rows"))
  expect reasons.y >= 0.0 and reasons.y + reasons.height <= tab.bounding_box(css(".phone-bar")).y
}

// The longest names, with the best-paid job and the worst that there can be.
fn extremes() -> Text {
  wide = "W".repeat(39)
  file_of([
    "2026-12-31,{wide}1,0,0,{wide}1,1,99999.99,,,,,,",
    "2027-01-04,{wide}2,30,30,{wide}2,720,0,{wide},-30,-30,720,2027-01-10,720",
    "2027-01-04,Ed,-30,30,Gates,1,0,,,,,,",
    "2027-01-04,Flo,-30,29,Tanks,700,99999.99,,,,,,",
  ])
}

// Where a name or a figure is written.
const writing = ".column .figure, .guide span, .rank :is(.name, .count, .hourly, .fee), .county text, .tile :is(.name, .hourly, .detail), .week small, .orders li :is(.name, strong), .orders .every"

// What has to hold all that's written in it.
const holders = "html, header, .panel, .column .figure, .rank, .rank > :not(.track), .tile, .tile > :not(.dial), .shares table, .orders li, .job, .phone-bar"

test "no name or figure is written over another or cut off, on a desk or a phone" {
  set_time_limit(120s)
  is_year = each(true, false)
  tab = open_file(if is_year { a_years_work() } else { extremes() })
  if not is_year { tab.click(css(".tile:first-child")) }
  for width in [320, 390, 840, 1280] {
    tab.resize(width, 800)
    wait(1s)
    expect not has_overlaps(tab, writing)
    expect not tab.overflows_horizontally(css(holders))
  }
}
