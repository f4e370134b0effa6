// Loading, saving and replacing the jobs. The numbered cases are from the ticket for loading.
import json
import test_tabs { BrowserTab, css, open_tab, wait }
import ./rules/diaries { five_jobs }
import ./rules/row { Column }
import ./rules/spreadsheets { file_of, four_rows, headings, june_rows, three_bad_rows, walk_ins }
import ./tabs {
  enter, lines, load, open_five_jobs, open_june, open_rows, saved, scope, shares, verdict,
}

with test_tabs

const june_verdict: List<Text> = ["$59.53", "$37"]

fn ranking(tab: BrowserTab) -> List<Text> { lines(tab.texts(css(".rank :is(.name, .hourly)")), 2) }
fn bad_rows(tab: BrowserTab) -> List<Text> { tab.texts(css("#bad-rows li")) }
fn is_asking(tab: BrowserTab) -> Bool { tab.count(css("dialog.confirm")) == 1 }

test "1. the June file loads on a fresh page without a question, and survives a reload" {
  tab = open_june()
  expect not is_asking(tab)
  if each(false, true) { tab.reload() }
  expect scope(tab) == ["All 4 jobs"] and verdict(tab) == june_verdict
  expect tab.texts(css("#workings"))
    == ["$940.50 billed, less $112.00 for the truck, over 13 h 55 min."]
  expect ranking(tab)
    == ["Walk-in | $180.00", "Birch Farm | $93.32", "Ames, Ltd | $31.70", "Cole Dairy | −$8.40"]
  expect tab.texts(css(".tile :is(.name, .hourly)")) == ["Augers", "$71.68", "Gates", "$43.89"]
}

test "2. June's days are shared, and work at the shop is in the first distance band" {
  tab = open_june()
  if each(false, true) {
    tab.click(css("#by-distance .column:first-child"))
    expect scope(tab) == ["1 of 4 jobs", "Up to 5 mi"]
      and verdict(tab) == ["$180.00", "None needed"]
  }

  tab.click("Fri, Jun 5")
  expect shares(tab) == [
    "Metal Mart | Supplies for Ames, Ltd | 20 min | 20 min | $7.00",
    "The round trip | 10 miles | 20 min | 20 min | $7.00",
  ]
  tab.click("Sat, Jun 6")
  expect shares(tab)[..2] == [
    "Ames, Ltd | Gates, 50 min | 140 min | 70 min | $24.50",
    "Birch Farm | Augers, 5 h | 140 min | 70 min | $24.50",
  ]
  tab.click("Tue, Jun 9")
  expect shares(tab)[..3] == [
    "Ames, Ltd | Unpaid return, for the Jun 6 job | 140 min | 120 min | $42.00",
    "Cole Dairy | Augers, 1 h | 60 min | 40 min | $14.00",
    "Walk-in | Gates, 30 min | 0 min | 0 min | $0.00",
  ]
}

test "3. the torch rate moves only the job with no bill, and a bill can be blanked" {
  tab = open_june()
  enter(tab, "Torch rate", "150")
  expect ranking(tab)
    == ["Walk-in | $180.00", "Birch Farm | $117.64", "Ames, Ltd | $31.70", "Cole Dairy | −$8.40"]
  expect verdict(tab) == ["$70.31", "None needed"]
  enter(tab, "Torch rate", "120")
  tab.click(css(".jobs button", text: "Cole Dairy"))
  tab.type("Billed, without materials", "")
  expect tab.texts(css("#forecast")) == ["It really pays $63.60 an hour, and needs a $11 callout."]
  tab.click("Save")
  expect verdict(tab) == ["$68.15", "$7"]
}

test "4. a file with bad rows is refused, and the jobs and the selection stay" {
  tab = open_june()
  tab.click(css(".rank[data-customer='Walk-in']"))
  before = saved(tab, "season")
  load(tab, file_of(june_rows + three_bad_rows))
  expect bad_rows(tab) == [
    "Row 6: It gives the customer Birch Farm a second address. An earlier row has east 20, north 15.",
    "Row 7: date has to be a real date, like 2026-06-08 or 6/8/2026 (month first), but it's “2026-06-31”.",
    "Row 8: It has a return with no return_minutes. Fill in both return cells, or neither.",
  ]
  expect not is_asking(tab) and saved(tab, "season") == before
  expect scope(tab) == ["1 of 4 jobs", "Walk-in"]
  tab.click("Close")
  expect bad_rows(tab) == []
}

test "5. a sixth stop is refused by its day, and the mended file loads" {
  tab = open_tab("/")
  load(tab, file_of(june_rows + walk_ins(5, "2026-06-05")))
  expect bad_rows(tab)
    == ["Row 10: Jun 5, 2026 already has 5 stops, which is all that a day holds."]
  load(tab, file_of(june_rows + walk_ins(4, "2026-06-05")))
  expect scope(tab) == ["All 8 jobs"] and bad_rows(tab) == []
}

test "6. every job is saved, whatever is selected, and loads back with the same figures" {
  tab = open_tab("/")
  before = ranking(tab)
  tab.click(css(".rank[data-customer='Hollis Dairy']"))
  tab.click("Save jobs")
  [file] = tab.downloads() else panic("one file is saved")
  rows = file.text().lines()
  expect file.name == "jobs.csv" and rows[0] == headings and rows.size == 90
  expect rows[1..].all(row => row.split(',').list()[Int(Column.billed)] == "")
  load(tab, file.text())
  expect scope(tab) == ["All 89 jobs"] and verdict(tab) == ["$54.11", "$47"]
  expect ranking(tab) == before
}

test "7. new weeks ask before they replace his jobs, and Undo brings those back" {
  tab = open_june()
  before = ranking(tab)
  tab.click(css(".tile[data-kind='Gates']"))
  tab.click("Make up new weeks")
  if each(true, false) { tab.click("Cancel") } else { tab.press("escape") }
  expect scope(tab) == ["2 of 4 jobs", "Gates"]
  tab.click("Make up new weeks")
  tab.click("Replace")
  expect scope(tab).size == 1 and ranking(tab).size == 12
  tab.click("Undo")
  expect scope(tab) == ["All 4 jobs"] and ranking(tab) == before and verdict(tab) == june_verdict
}

test "loading asks before it replaces his jobs, keeps his prices, and can be undone" {
  tab = open_five_jobs()
  tab.type("Job size up to", "120")
  load(tab, file_of(june_rows))
  tab.click("Cancel")
  expect scope(tab) == ["4 of 5 jobs", "Up to 2 h"]
  load(tab, file_of(june_rows))
  tab.click("Replace")
  expect scope(tab) == ["All 4 jobs"] and tab.value("Torch rate") == "100"
  tab.click("Undo")
  expect verdict(tab) == ["$51.74", "$26"]
}

test "made-up weeks are replaced without a question until he changes them" {
  tab = open_tab("/")
  for _ in 0..2 {
    tab.click("Make up new weeks")
    expect not is_asking(tab)
  }

  tab.click(css(".jobs tbody tr:first-child button"))
  tab.click(each("Save", "Remove"))
  is_undone = each(true, false)
  if is_undone { tab.click("Undo") }
  tab.reload()
  tab.click("Make up new weeks")
  expect is_asking(tab) == not is_undone
}

test "a tab that hasn't heard of his jobs still asks before replacing them" {
  tab = open_tab("/")
  tab.store(:local, "season", json.encode(five_jobs()), is_heard: false)
  if each(true, false) { tab.click("Make up new weeks") } else { load(tab, file_of(june_rows)) }
  expect is_asking(tab) and saved(tab, "season") == json.encode(five_jobs())
}

test "another tab follows a load, and lets go of picks and a form that no longer fit" {
  other = open_tab("/")
  other.click(css(".rank[data-customer='Hollis Dairy']"))
  other.click("Try a job on this day")
  _ = open_june()
  expect other.is_disabled("Save")
  other.click("Cancel")
  expect scope(other) == ["All 4 jobs"] and other.is_checked("Tue, Jun 9")
}

test "the form has his names, and Save jobs is off once the last job is gone" {
  tab = open_tab("/")
  load(tab, file_of(june_rows[..1]))
  expect tab.is_enabled("Save jobs")
  tab.click(css(".jobs button", text: "Ames, Ltd"))
  tab.click("Remove")
  expect tab.is_disabled("Save jobs")
  tab.click("Try a job on this day")
  expect tab.texts(css("dialog option")) == ["Ames, Ltd, 35 mi", "Gates", "None", "Metal Mart"]
  tab.click("Save")
  expect scope(tab) == ["All 1 job"]
}

test "a name with no jobs stays in the ranking, but isn't saved in the file" {
  tab = open_june()
  tab.click(css(".jobs button", text: "Cole Dairy"))
  tab.click("Remove")
  expect ranking(tab).has("Cole Dairy | –")
  tab.click("Save jobs")
  file = tab.downloads()[0].text()
  expect file.lines().size == 4 and not file.contains("Cole Dairy")
}

test "a file with no jobs, or with many bad rows, says so" {
  tab = open_tab("/")
  load(tab, headings)
  expect tab.is_visible("It has no jobs in it.")
  load(tab, file_of(walk_ins(11, "")))
  expect bad_rows(tab).size == 10 and tab.is_visible("There are more bad rows after these.")
  expect scope(tab) == ["All 89 jobs"]
}

test "no caption calls his jobs made up or billed alike" {
  tab = open_tab("/")
  phrases = ["made-up", "is made up", "same rate", "He charges", "is billed", "bills for time"]
  expect phrases.all(phrase => tab.screen().contains(phrase))
  load(tab, file_of(each(june_rows, walk_ins(1, "2026-06-05"))))
  wait(1s)
  expect phrases.filter(phrase => tab.screen().contains(phrase)) == []
}

test "the page explains every column" {
  tab = open_tab("/")
  tab.click("What goes in a file of jobs")
  named = tab.texts(css("#file-help dt")).join(", ").split_text(", ").list()
  expect named.sorted() == Column.all.map(column => column.name).sorted()
  expect tab.texts(css("#file-help dd"))[0].contains("6/8/2026, where the month comes first")
}

fn with_notes(notes: [Text]) -> Text {
  rows = List.filled_by(four_rows.size, i => "{four_rows[i]},{notes[i]}")
  "{headings},notes\n{rows.join("\n")}\n"
}

test "ditto marks that would swallow a row have the file refused, and change nothing" {
  tab = open_june()
  tab.click(css(".rank[data-customer='Walk-in']"))
  before = saved(tab, "season")
  in_notes = with_notes(["cash", `"`, `"`, "card"])
  in_names = file_of(four_rows).replace("Cole Dairy", `"`).replace("Dunn Quarry", `"`)
  load(tab, each(in_notes, in_names))
  expect bad_rows(tab) == [
    "Row 3: A cell that starts here holds a line break and 12 or more commas. A quote there, such as a ditto mark, may have swallowed the rows below.",
  ]
  expect not is_asking(tab) and saved(tab, "season") == before
  expect scope(tab) == ["1 of 4 jobs", "Walk-in"]
}

test "a note of two lines loads" {
  tab = open_tab("/")
  load(tab, with_notes(["", "\"gate, latch\nand hinge\"", "", ""]))
  expect scope(tab) == ["All 4 jobs"] and verdict(tab) == ["$56.54", "$26"]
}

test "stored jobs with a name that looks like swallowed rows still open, but their file is refused" {
  tab = open_five_jobs()
  stored = json.encode(five_jobs()).replace("Main St Diner", `Main St\n,,,,,,,,,,,,Diner`)
  tab.store(:local, "season", stored)
  tab.reload()
  expect scope(tab) == ["All 5 jobs"] and verdict(tab) == ["$51.74", "$26"]
  tab.click("Save jobs")
  load(tab, tab.downloads()[0].text())
  expect bad_rows(tab).size == 1 and bad_rows(tab)[0].starts_with("Row 4: A cell that starts here")
  expect saved(tab, "season") == stored
}

test "American dates load, even mixed with the other form, and are saved with dashes" {
  tab = open_rows([
    "6/5/2026,Birch Farm,4,6,Gates,60,,,,,,6/8/2026,30",
    "06/08/2026,Cole Dairy,12,5,Augers,50,,,,,,,",
    "2026-06-08,Dunn Quarry,17,13,Augers,90,,,,,,,",
    "6/9/2026,Walk-in,0,0,Gates,45,,Metal Mart,5,14,20,,",
  ])
  expect scope(tab) == ["All 4 jobs"] and verdict(tab) == ["$56.54", "$26"]
  tab.click("Mon, Jun 8")
  expect tab.texts(css(".shares button")).sorted()
    == ["Birch Farm", "Cole Dairy", "Dunn Quarry", "Metal Mart"]
  tab.click("Save jobs")
  expect tab.downloads()[0].text().lines() == file_of(four_rows).lines()
}

test "any other date is refused, with a reason that shows both forms" {
  tab = open_tab("/")
  for date in ["13/6/2026", "6/31/2026", "6/8/26", "2026/06/08"] {
    load(tab, file_of(four_rows + walk_ins(1, date)))
    expect bad_rows(tab) == [
      "Row 6: date has to be a real date, like 2026-06-08 or 6/8/2026 (month first), but it's “{date}”.",
    ]
  }

  expect scope(tab) == ["All 89 jobs"]
}
