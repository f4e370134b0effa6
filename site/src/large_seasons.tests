// The page with a year's work, and with the most that a file can hold.
import test_tabs { css, wait }
import ./rules/calendar { made_up_monday }
import ./rules/spreadsheets { a_years_work, file_of, many_jobs }
import ./tabs { has_overlaps, load, open_file, point_at_band, press_band, scope, shares, verdict }
import ./words

with test_tabs

test "a year's work can be brushed, changed and reloaded" {
  set_time_limit(120s)
  tab = open_file(a_years_work())
  expect scope(tab) == ["All 1,000 jobs"]
  tab.reload()
  expect tab.count(css(".rank")) == 60 and tab.count(css(".tile")) == 12
  tab.click(css(".jobs tbody tr:first-child button"))
  expect tab.is_enabled("Save")
  tab.type("Minutes at the torch", "1")
  expect tab.is_enabled("Save")
  tab.click("Save")
  expect scope(tab) == ["All 1,000 jobs"]
  press_band(tab, :distance, 0)
  for reached in 1..7 {
    point_at_band(tab, :distance, reached)
    expect scope(tab)[0].starts_with("{tab.count(css("#by-size .dot"))} of") == (reached < 6)
  }

  tab.pointer_up()
  expect scope(tab) == ["All 1,000 jobs"]
}

test "any day of a year's work can be opened" {
  set_time_limit(120s)
  tab = open_file(a_years_work())
  var offered = List<Text>()
  for page in tab.texts(css(".pages option")) {
    tab.type("Weeks", page)
    for week in 1..=8 {
      offered += List.filled_by(
        7,
        day => tab.name_of(css(".week:nth-child({week}) .day:nth-child({day + 1}) input")),
      )
    }
  }

  expect offered
    == List.filled_by(7 * 56, day => words.weekday_and_date(made_up_monday + day, true))
  tab.click("Mon, Mar 1, 2027")
  expect shares(tab).size > 2
}

test "a file with five jobs on each of 401 days is loaded, kept and saved" {
  set_time_limit(120s)
  tab = open_file(many_jobs(2005, 401, false))
  expect scope(tab) == ["All 2,005 jobs"]
  loaded = verdict(tab)
  tab.reload()
  tab.click("Save jobs")
  load(tab, tab.downloads()[0].text())
  tab.click("Replace")
  expect tab.is_visible("Loaded 2,005 jobs.") and verdict(tab) == loaded
}

// The longest names, with the best-paid job and the worst that there can be.
fn extremes() -> Text {
  wide = "W".repeat(39)
  file_of([
    "2026-12-31,{wide}1,0,0,{wide}1,1,99999.99,,,,,,",
    "2027-01-04,{wide}2,30,30,{wide}2,720,0,{wide},-30,-30,720,2027-01-10,720",
    "2027-01-04,Ed,-30,30,Gates,1,0,,,,,,",
    "2027-01-04,Flo,-30,29,Tanks,700,99999.99,,,,,,",
  ])
}

// Where a name or a figure is written.
const writing = ".column .figure, .guide span, .rank :is(.name, .count, .hourly, .fee), .county text, .tile :is(.name, .hourly, .detail), .week small, .orders li :is(.name, strong), .orders .every"

// What has to hold all that's written in it.
const holders = "html, header, .panel, .column .figure, .rank, .rank > :not(.track), .tile, .tile > :not(.dial), .shares table, .orders li, .job, .phone-bar"

test "no name or figure is written over another or cut off, on a desk or a phone" {
  set_time_limit(120s)
  is_year = each(true, false)
  tab = open_file(if is_year { a_years_work() } else { extremes() })
  if not is_year { tab.click(css(".tile:first-child")) }
  for width in [320, 390, 840, 1280] {
    tab.resize(width, 800)
    wait(1s)
    expect not has_overlaps(tab, writing)
    expect not tab.overflows_horizontally(css(holders))
  }
}
