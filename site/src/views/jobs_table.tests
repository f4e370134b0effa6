import test_tabs { css, open_tab }
import ../rules/calendar { workday }
import ../rules/diaries { plain_job, season_of }
import ../tabs { enter, job_rows, open_five_jobs, open_with, shares }

with test_tabs

test "jobs are listed worst first, with all that counted against them" {
  tab = open_five_jobs()
  expect job_rows(tab) == [
    "Loon Lake Marina | $13.81 | Mar 4 | 1 h 30 min | 1 h 26 min | 1 h 4 min | 2 h 33 min | $150.00 | $59.50",
    "Hollis Dairy | $56.87 | Mar 2 | 1 h | 36 min | – | – | $100.00 | $9.00",
    "Hollis Dairy | $73.46 | Mar 2 | 2 h | 36 min | – | – | $200.00 | $9.00",
    "Main St Diner | $75.78 | Mar 3 | 30 min | 8 min | – | – | $50.00 | $2.00",
    "St. Anne School | $90.34 | Mar 4 | 4 h | 22 min | – | – | $400.00 | $5.50",
  ]
}

test "a selection drops rows, and changes none" {
  tab = open_five_jobs()
  all = job_rows(tab)
  tab.click(css(".tile[data-kind='Gates and rails']"))
  expect job_rows(tab) == [all[1], all[4]]
  tab.click(css(".rank[data-customer='Main St Diner']"))
  expect tab.is_visible("No jobs are selected.")
}

test "a return visit and a supply run lead to the days that they were made on" {
  tab = open_five_jobs()
  tab.click(css(".jobs a", text: "2 h 33 min"))
  expect shares(tab)[0].contains("Unpaid return")
  tab.click(css(".jobs a", text: "1 h 4 min"))
  expect tab.is_checked("Tue, Mar 3")
  tab.click(css(".jobs tbody tr:first-child a", text: "Mar 4"))
  expect tab.is_checked("Wed, Mar 4")
}

test "a new selection starts at its first page" {
  tab = open_tab("/")
  worst = job_rows(tab)[0]
  tab.click("Next page")
  expect job_rows(tab)[0] != worst
  tab.type("Job size up to", "210")
  expect job_rows(tab)[0] == worst
}

test "three jobs' rows and their rounding add up to their day's 16 minutes and $5.60" {
  tab = open_with(season_of([1, 2, 3].map(id => plain_job(id, workday(0), :diner, :gates, 15))))
  enter(tab, "Truck cost", "70")
  row = "Main St Diner | $68.26 | Mar 2 | 15 min | 5 min | – | – | $25.00 | $1.87"
  expect job_rows(tab) == [row, row, row]
  expect tab.texts(css(".jobs .rounding"))
    == ["Rounding, over all 3 jobs: Driving +1 min, Truck −$0.01"]
}
