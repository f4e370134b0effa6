// The page with a year's work, and with the most that a file can hold.
import test_tabs { css }
import ./rules/calendar { made_up_monday }
import ./rules/spreadsheets { a_years_work, many_jobs }
import ./tabs { load, open_file, point_at_band, press_band, saved_file, scope, shares, verdict }
import ./words

with test_tabs

test "a year's work can be brushed, changed and reloaded" {
  set_time_limit(120s)
  tab = open_file(a_years_work())
  expect scope(tab) == ["All 1,000 jobs"]
  tab.reload()
  expect tab.count(css(".rank")) == 60 and tab.count(css(".tile")) == 12
  tab.click(css(".jobs tbody tr:first-child button"))
  expect tab.is_enabled("Save")
  tab.type("Minutes at the torch", "1")
  expect tab.is_enabled("Save")
  tab.click("Save")
  expect scope(tab) == ["All 1,000 jobs"]
  press_band(tab, :distance, 0)
  for reached in 1..7 {
    point_at_band(tab, :distance, reached)
    expect scope(tab)[0].starts_with("{tab.count(css("#by-size .dot"))} of") == (reached < 6)
  }

  tab.pointer_up()
  expect scope(tab) == ["All 1,000 jobs"]
}

test "any day of a year's work can be opened" {
  set_time_limit(120s)
  tab = open_file(a_years_work())
  var offered = List<Text>()
  for page in tab.texts(css(".pages option")) {
    tab.type("Weeks", page)
    for week in 1..=8 {
      offered += List.filled_by(
        7,
        day => tab.name_of(css(".week:nth-child({week}) .day:nth-child({day + 1}) input")),
      )
    }
  }

  expect offered
    == List.filled_by(7 * 56, day => words.weekday_and_date(made_up_monday + day, true))
  tab.click("Mon, Mar 1, 2027")
  expect shares(tab).size > 2
}

test "a file with five jobs on each of 401 days is loaded, kept and saved" {
  set_time_limit(120s)
  tab = open_file(many_jobs(2005, 401, false))
  expect scope(tab) == ["All 2,005 jobs"]
  loaded = verdict(tab)
  tab.reload()
  load(tab, saved_file(tab))
  tab.click("Replace")
  expect tab.is_visible("Loaded 2,005 jobs.") and verdict(tab) == loaded
}
