import json
import random
import test_tabs { BrowserTab, css, open_tab }
import ../rules/calendar { workday }
import ../rules/cast { run_to }
import ../rules/diaries { five_jobs, plain_job }
import ../rules/season { Job, Supplies }
import ../tabs {
  job_rows, one_of, open_five_jobs, open_four_jobs, open_rows, open_with, saved, saved_file, scope,
  set_minutes, shares, verdict,
}

with test_tabs

fn forecast(tab: BrowserTab) -> Text { tab.texts(css("#forecast")).join("") }

fn add_an_hour_at_the_dairy(tab: BrowserTab) {
  tab.click("Try a job on this day")
  tab.click("Save")
}

test "a third job at the dairy is forecast, and then takes a third of the trip" {
  tab = open_five_jobs()
  tab.click("Mon, Mar 9")
  tab.click("Try a job on this day")
  expect forecast(tab) == "It really pays $37.27 an hour, and needs a $50 callout."
  tab.type("Done on", "2026-03-02")
  expect forecast(tab) == "It really pays $67.14 an hour, which meets the target."
  tab.click("Save")
  expect tab.texts(css(".shares .share")) == ["24 min", "24 min", "24 min", "72 min"]
  tab.reload()
  expect scope(tab) == ["All 6 jobs"]
}

test "a forecast shares the trip with jobs that aren't selected" {
  tab = open_five_jobs()
  tab.click(css(".rank[data-customer='Loon Lake Marina']"))
  tab.click("Mon, Mar 2")
  tab.click("Try a job on this day")
  expect forecast(tab) == "It really pays $67.14 an hour, which meets the target."
  tab.click("Save")
  expect scope(tab) == ["1 of 6 jobs", "Loon Lake Marina"]
}

test "trying a job after changing an early one leaves the rest as they were" {
  tab = open_five_jobs()
  tab.click(css(".jobs button", text: "Main St Diner"))
  tab.click("Save")
  before = job_rows(tab)
  tab.click("Mon, Mar 9")
  add_an_hour_at_the_dairy(tab)
  added = "Hollis Dairy | $37.27 | Mar 9 | 1 h | 1 h 12 min | – | – | $100.00 | $18.00"
  expect job_rows(tab) == before[..1] + [added] + before[1..]
}

test "a return visit counts against the job that's gone back to" {
  tab = open_five_jobs()
  tab.click(css(".jobs button", text: "St. Anne School"))
  tab.type("Unpaid return visit", "2026-03-05")
  tab.type("Minutes on the return", "60")
  tab.click("Save")

  // It bears 11 miles of that day's trip to the marina, whose own return now bears 43.
  expect job_rows(tab)
    .has("St. Anne School | $67.84 | Mar 4 | 4 h | 22 min | – | 1 h 22 min | $400.00 | $11.00")
  expect job_rows(tab)[0].contains("| 2 h 11 min | $150.00 | $54.00")
}

test "removing a job takes its errands too, and can be undone" {
  tab = open_five_jobs()
  tab.click("Tue, Mar 3")
  before = shares(tab)
  tab.click(css(".shares button", text: "Gas depot"))
  tab.click("Remove")
  expect tab.texts(css(".shares .share")) == ["16 min", "16 min"]
  expect scope(tab) == ["All 4 jobs"]
  tab.click("Undo")
  expect shares(tab) == before and verdict(tab) == ["$51.74", "$26"]
}

test "trying a job and changing one can each be undone" {
  tab = open_five_jobs()
  before = job_rows(tab)
  if each(true, false) {
    add_an_hour_at_the_dairy(tab)
  } else {
    set_minutes(tab, "Main St Diner", 180)
  }

  expect job_rows(tab) != before
  tab.click("Undo")
  expect job_rows(tab) == before
}

test "Undo doesn't erase a later change that left as many jobs as before" {
  tab = open_five_jobs()
  set_minutes(tab, "Main St Diner", 180)
  set_minutes(open_tab("/"), "Loon Lake Marina", 180)
  both = job_rows(tab)
  tab.click("Undo")
  expect tab.is_visible("That can't be undone, since the jobs have changed again.")
  expect job_rows(tab) == both and both.count(row => row.contains("| 3 h |")) == 2
}

test "a form that's abandoned changes nothing, and isn't remembered" {
  tab = open_five_jobs()
  tab.click(css(".jobs button", text: "Main St Diner"))
  tab.type("Minutes at the torch", "240")
  if each(true, false) { tab.press("escape") } else { tab.click("Cancel") }
  expect verdict(tab) == ["$51.74", "$26"]
  tab.click(css(".jobs button", text: "Main St Diner"))
  expect forecast(tab) == "It really pays $75.78 an hour, which meets the target."
}

test "days that don't fit together are explained, and can't be saved" {
  tab = open_five_jobs()
  tab.click(css(".jobs button", text: "Loon Lake Marina"))
  tab.type("Done on", "2026-03-05")
  expect forecast(tab) == "A return visit has to be on a later day than the job."
  expect tab.is_disabled("Save")
  tab.type("Done on", "0001-01-01")
  expect forecast(tab) == "The calendar has no earlier day on which to fetch supplies."
  tab.type("Done on", "")
  expect forecast(tab) == "Enter the date on which the job was done." and tab.is_disabled("Save")

  // The marina's supplies would be fetched on January 24, 402 days before the dairy's jobs.
  tab.type("Done on", "2025-01-27")
  expect forecast(tab) == "The stops on Jan 24, 2025 and Mar 2, 2026 would be over 400 days apart."
  tab.type("Done on", "2025-01-29")
  expect tab.is_disabled("Save")
  tab.type("Supplies the weekday before", "None")
  expect not tab.is_disabled("Save")
}

test "a sixth stop is refused" {
  tab = open_five_jobs()
  tab.click("Mon, Mar 2")
  for _ in 0..3 { add_an_hour_at_the_dairy(tab) }
  tab.click("Try a job on this day")
  expect forecast(tab) == "Mar 2 already has 5 stops, which is all that a day holds."
  expect tab.is_disabled("Save")
}

test "two tabs that add a job at once keep both, and neither's Undo erases the other's" {
  tab = open_five_jobs()
  other = open_tab("/")
  other.click("Try a job on this day")
  add_an_hour_at_the_dairy(tab)
  other.click("Save")
  tab.click("Undo")
  expect tab.is_visible("That can't be undone, since the jobs have changed again.")
  expect scope(tab) == ["All 7 jobs"] and scope(other) == ["All 7 jobs"]
}

test "a form that's been left open can't overwrite what another tab has done" {
  tab = open_five_jobs()
  tab.click(css(".jobs button", text: "St. Anne School"))
  expect tab.is_visible("Remove")

  // The new job is given the id that the school's had.
  other = open_tab("/")
  other.click(css(".jobs button", text: "St. Anne School"))
  other.click("Remove")
  add_an_hour_at_the_dairy(other)
  expect forecast(tab) == "This job has been changed or removed since you opened it."
  expect tab.is_disabled("Save") and not tab.is_visible("Remove")
}

test "a form in a tab that hasn't heard of a change can't remove or overwrite another job" {
  tab = open_five_jobs()
  tab.click(css(".jobs button", text: "St. Anne School"))

  // Elsewhere, the school's job has been changed into one at the quarry.
  var season = five_jobs()
  season.put(plain_job(5, workday(9), :quarry, :heavy, 60))

  tab.store(:local, "season", json.encode(season), is_heard: false)
  tab.click(each("Save", "Remove"))
  expect saved(tab, "season") == json.encode(season)
  expect forecast(tab) == "This job has been changed or removed since you opened it."
}

test "minutes that a job can't have are explained, and can't be saved" {
  tab = open_five_jobs()
  tab.click(css(".jobs button", text: "Loon Lake Marina"))
  what = each("at the torch", "on the return")
  tab.type("Minutes {what}", each("", "0", "721", "7.5"))
  expect forecast(tab) == "Enter the minutes {what}, as a whole number from 1 to 720."
  expect tab.is_disabled("Save")
  tab.type("Minutes {what}", "7")
  expect tab.is_enabled("Save")
}

test "a bill is recorded, can beat the torch rate, and can be blanked again" {
  tab = open_five_jobs()
  diner = css(".jobs button", text: "Main St Diner")
  tab.click(diner)
  tab.type("Billed, without materials", "1,00")
  expect forecast(tab)
    == "Enter a bill from $0 to $99,999.99, or leave it blank for the torch rate."
  expect tab.is_disabled("Save")

  // He keeps $190 for 38 minutes.
  tab.type("Billed, without materials", "$192")
  expect forecast(tab) == "It really pays $300.00 an hour, which meets the target."
  tab.click("Save")
  expect job_rows(tab)[4]
    == "Main St Diner | $300.00 | Mar 3 | 30 min | 8 min | – | – | $192.00 | $2.00"
  expect tab.attribute(css("#by-size .dot:last-child"), "style") is some(style)
    and style.contains("bottom: 100%")
  expect not tab.screen().contains("same rate") and not tab.screen().contains("He charges")
  tab.click(diner)
  expect tab.value("Billed, without materials") == "192.00"
  tab.type("Billed, without materials", "")
  tab.click("Save")
  expect verdict(tab) == ["$51.74", "$26"]
  expect tab.screen().contains("same rate") and tab.screen().contains("He charges")
}

test "a job has its own time at the counter, which starts as another job's there" {
  tab = open_five_jobs()
  tab.click(css(".jobs button", text: "Main St Diner"))
  tab.type("Supplies the weekday before", "Steel yard")
  expect forecast(tab) == "Enter the minutes at the counter, as a whole number from 1 to 720."
  tab.type("Supplies the weekday before", "Gas depot")
  expect tab.value("Minutes at the counter") == "20"

  // The depot adds 6 miles to the dairy's 36, or takes 26 alone. It comes first in a third of the
  // orders.
  tab.type("Minutes at the counter", "7")
  tab.click("Save")
  expect job_rows(tab)
    .has("Main St Diner | $35.54 | Mar 3 | 30 min | 8 min | 32 min | – | $50.00 | $8.33")
}

const supplier_field = "Supplies the weekday before"
const counter_field = "Minutes at the counter"

test "a job's own time at the counter stays when its supplier is taken off and put back" {
  birch = "2026-06-08,Birch Farm,4,6,Gates,60,,Metal Mart,5,14,10,,"
  tab = open_rows([birch, "2026-06-10,Cole Dairy,12,5,Gates,60,,Metal Mart,5,14,90,,"])
  tab.click(css(".jobs button", text: "Birch Farm"))
  tab.type(supplier_field, "None")
  expect forecast(tab) == "It really pays $63.60 an hour, and needs a $11 callout."
  tab.type(supplier_field, "Metal Mart")
  expect tab.value(counter_field) == "10"
  expect forecast(tab) == "It really pays $25.61 an hour, and needs a $138 callout."
  tab.click("Save")
  expect verdict(tab) == ["$18.62", "$206"]
  expect saved_file(tab).lines().has(birch)
}

test "the time at the counter is suggested until he types one, even the one that was suggested" {
  tab = open_tab("/")
  tab.click("Try a job on this day")
  tab.type(supplier_field, "Steel yard")
  expect tab.value(counter_field) == "35"
  tab.type(supplier_field, "Gas depot")
  expect tab.value(counter_field) == "20"
  minutes = each("15", "20")
  tab.type(counter_field, minutes)
  tab.type(supplier_field, "Steel yard")
  expect tab.value(counter_field) == minutes
}

test "a new job starts with his first names, and erasing its time at the counter brings suggestions back" {
  tab = open_four_jobs()
  tab.click("Wed, Jun 10")
  tab.click("Try a job on this day")
  expect ["Customer", "Kind of work", "Minutes at the torch", "Done on"].map(it => tab.value(it))
    == ["Birch Farm", "Gates", "60", "2026-06-10"]
  expect forecast(tab) == "It really pays $63.60 an hour, and needs a $11 callout."
  tab.type(supplier_field, "Metal Mart")
  expect tab.value(counter_field) == "20"
  expect forecast(tab) == "It really pays $24.30 an hour, and needs a $150 callout."
  for typed in ["5", ""] { tab.type(counter_field, typed) }
  tab.type(supplier_field, "None")
  expect tab.value(counter_field) == ""
  tab.type(supplier_field, "Metal Mart")
  expect tab.value(counter_field) == "20"
}

test "a digit typed in the middle of a suggested time stays where it's typed" {
  tab = open_four_jobs()
  tab.click("Try a job on this day")
  tab.type(supplier_field, "Metal Mart")
  for key in ["end", "left", "1", "3"] { tab.press_in(counter_field, key) }
  expect tab.value(counter_field) == "2130"
}

test "what's picked and what's typed are saved as one job" {
  tab = open_four_jobs()
  tab.click(css(".jobs button", text: "Walk-in"))
  tab.type("Customer", "Cole Dairy, 17 mi")
  tab.type("Kind of work", "Augers")
  tab.type("Done on", "2026-06-10")
  tab.type("Billed, without materials", "$1,250.5")
  tab.type("Unpaid return visit", "2026-06-11")
  expect tab.value("Minutes on the return") == "30"
  expect forecast(tab) == "It really pays $229.89 an hour, which meets the target."
  tab.click("Save")
  expect scope(tab) == ["All 4 jobs"] and verdict(tab) == ["$130.87", "None needed"]
  expect saved_file(tab).lines().last()
    == "2026-06-10,Cole Dairy,12,5,Augers,45,1250.50,Metal Mart,5,14,20,2026-06-11,30"
}

test "the form asks about its first mistake, and ignores the counter when there's no supplier" {
  tab = open_four_jobs()
  tab.click(css(".jobs button", text: "Walk-in"))
  tab.type("Minutes at the torch", "0")
  tab.type("Billed, without materials", "1,00")
  tab.type(counter_field, "x")
  expect forecast(tab) == "Enter the minutes at the torch, as a whole number from 1 to 720."
  tab.type("Minutes at the torch", "45")
  expect forecast(tab)
    == "Enter a bill from $0 to $99,999.99, or leave it blank for the torch rate."
  tab.type("Billed, without materials", "")
  expect forecast(tab) == "Enter the minutes at the counter, as a whole number from 1 to 720."
  tab.type(supplier_field, "None")
  expect forecast(tab) == "It really pays $120.00 an hour, which meets the target."
  tab.click("Save")
  expect verdict(tab) == ["$59.86", "$19"]
}

// The form's figures, with what the marina's job has in each, and something else to type there.
table Figure     | label: Str                  | at_first: Str | other: Str {
  date           | "Done on"                   | "2026-03-04"  | "2026-03-03"
  minutes        | "Minutes at the torch"      | "90"          | "75"
  bill           | "Billed, without materials" | "120.00"      | "$99"
  counter        | "Minutes at the counter"    | "10"          | "7.5"
  return_date    | "Unpaid return visit"       | "2026-03-05"  | "2026-03-09"
  return_minutes | "Minutes on the return"     | "45"          | "5"
}

type Step = enter | erase | pick_supplier | pick_customer | pick_kind

fn use_the_marinas_form(tab: BrowserTab, edit rng: random.Rng) {
  tab.click(css(".jobs button", text: "Loon Lake Marina"))
  var shown: List<Text> = Figure.all.map(figure => Text(figure.at_first))
  for _ in 0..12 {
    step = one_of(edit rng, Step.all)
    match step {
      :enter | :erase => {
        figure = one_of(edit rng, Figure.all)
        if tab.is_disabled(figure.label) { continue }
        shown[Int(figure)] = if step == :enter { figure.other } else { "" }
        tab.type(figure.label, shown[Int(figure)])
      }
      :pick_supplier => {
        supplier = one_of(edit rng, ["None", "Steel yard", "Gas depot"])
        is_new = tab.value(supplier_field) != supplier
        tab.type(supplier_field, supplier)
        if is_new and supplier == "Gas depot" and shown[Int(Figure.counter)] == "" {
          shown[Int(Figure.counter)] = "20"
        }
      }
      :pick_customer => tab.type("Customer", "Hollis Dairy, 18 mi")
      :pick_kind => tab.type("Kind of work", "Trailers")
    }

    expect Figure.all.map(figure => tab.value(figure.label)) == shown
  }

  tab.click("Cancel")
}

// Opening a tab takes seconds in Chromium, so each is used for many forms.
test "the form never replaces a figure that the job had, or that he typed" {
  set_time_limit(120s)

  // A later job has been to the gas depot, and none to the steel yard.
  var season = five_jobs(), rng = random.new(each(0..4))
  [_, _, _, marina, school] = copy season.jobs else panic("there are five")
  season.put(Job { ..marina, bill: 12_000, supplies: Supplies { ..run_to(:gas), minutes: 10 } })
  season.put(Job { ..school, supplies: run_to(:gas) })
  tab = open_with(season)
  for _ in 0..20 { use_the_marinas_form(tab, edit rng) }
}
