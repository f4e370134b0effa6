// Replacing all the jobs, with a file's or with made-up weeks.
import json
import test_tabs { css, open_tab }
import ./rules/diaries { five_jobs }
import ./rules/spreadsheets { file_of, june_rows }
import ./tabs {
  bad_rows, is_asking, june_verdict, load, open_five_jobs, open_four_jobs, open_june, ranking,
  saved, scope, verdict,
}

with test_tabs

test "new weeks replace the jobs but not the prices, and can be undone" {
  tab = open_five_jobs()
  tab.click("Make up new weeks")
  tab.click("Replace")
  expect tab.count(css("#by-size .dot")) > 50 and tab.value("Target") == "60"
  tab.click("Undo")
  expect verdict(tab) == ["$51.74", "$26"]
}

test "new weeks ask before they replace his jobs, and Undo brings those back" {
  tab = open_june()
  before = ranking(tab)
  tab.click(css(".tile[data-kind='Gates']"))
  tab.click("Make up new weeks")
  if each(true, false) { tab.click("Cancel") } else { tab.press("escape") }
  expect scope(tab) == ["2 of 4 jobs", "Gates"]
  tab.click("Make up new weeks")
  tab.click("Replace")
  expect scope(tab).size == 1 and ranking(tab).size == 12
  tab.click("Undo")
  expect scope(tab) == ["All 4 jobs"] and ranking(tab) == before and verdict(tab) == june_verdict
}

test "loading asks before it replaces his jobs, keeps his prices, and can be undone" {
  tab = open_five_jobs()
  tab.type("Job size up to", "120")
  load(tab, file_of(june_rows))
  tab.click("Cancel")
  expect scope(tab) == ["4 of 5 jobs", "Up to 2 h"]
  load(tab, file_of(june_rows))
  tab.click("Replace")
  expect scope(tab) == ["All 4 jobs"] and tab.value("Torch rate") == "100"
  tab.click("Undo")
  expect verdict(tab) == ["$51.74", "$26"]
}

test "made-up weeks are replaced without a question until he changes them" {
  tab = open_tab("/")
  for _ in 0..2 {
    tab.click("Make up new weeks")
    expect not is_asking(tab)
  }

  tab.click(css(".jobs tbody tr:first-child button"))
  tab.click(each("Save", "Remove"))
  is_undone = each(true, false)
  if is_undone { tab.click("Undo") }
  tab.reload()
  tab.click("Make up new weeks")
  expect is_asking(tab) == not is_undone
}

test "a tab that hasn't heard of his jobs still asks before replacing them" {
  tab = open_tab("/")
  tab.store(:local, "season", json.encode(five_jobs()), is_heard: false)
  if each(true, false) { tab.click("Make up new weeks") } else { load(tab, file_of(june_rows)) }
  expect is_asking(tab) and saved(tab, "season") == json.encode(five_jobs())
}

test "another tab follows a load, and lets go of picks and a form that no longer fit" {
  other = open_tab("/")
  other.click(css(".rank[data-customer='Hollis Dairy']"))
  other.click("Try a job on this day")
  _ = open_june()
  expect other.is_disabled("Save")
  other.click("Cancel")
  expect scope(other) == ["All 4 jobs"] and other.is_checked("Tue, Jun 9")
}

test "a refusal stays until the jobs are replaced, and Undo brings back neither it nor a pick" {
  tab = open_four_jobs()
  tab.click(css(".rank[data-customer='Birch Farm']"))
  load(tab, file_of(["x"]))
  refusal = "Row 2: It has 1 cell, and the first row has 13."
  expect bad_rows(tab) == [refusal]
  tab.click("Make up new weeks")
  tab.click("Cancel")
  expect bad_rows(tab) == [refusal]
  expect scope(tab) == ["1 of 4 jobs", "Birch Farm"] and verdict(tab) == ["$43.77", "$62"]
  tab.click("Make up new weeks")
  tab.click("Replace")
  expect bad_rows(tab) == []
  tab.click("Undo")
  expect scope(tab) == ["All 4 jobs"] and verdict(tab) == ["$56.54", "$26"] and bad_rows(tab) == []
}
