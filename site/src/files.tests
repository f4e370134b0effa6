// Loading and saving a file of jobs, and what's said of one that's refused.
import json
import test_tabs { css, open_tab }
import ./rules/diaries { five_jobs }
import ./rules/row { Column }
import ./rules/spreadsheets { file_of, four_rows, headings, june_rows, three_bad_rows, walk_ins }
import ./tabs {
  bad_rows, is_asking, june_verdict, lines, load, open_five_jobs, open_june, open_rows, ranking,
  saved, saved_file, scope, shares, verdict,
}

with test_tabs

test "the June file loads on a fresh page without a question, and survives a reload" {
  tab = open_june()
  expect not is_asking(tab)
  if each(false, true) { tab.reload() }
  expect scope(tab) == ["All 4 jobs"] and verdict(tab) == june_verdict
  expect tab.texts(css("#workings"))
    == ["$940.50 billed, less $112.00 for the truck, over 13 h 55 min."]
  expect ranking(tab)
    == ["Walk-in | $180.00", "Birch Farm | $93.32", "Ames, Ltd | $31.70", "Cole Dairy | −$8.40"]
  expect tab.texts(css(".tile :is(.name, .hourly)")) == ["Augers", "$71.68", "Gates", "$43.89"]
}

test "a file with bad rows is refused, and the jobs and the selection stay" {
  tab = open_june()
  tab.click(css(".rank[data-customer='Walk-in']"))
  before = saved(tab, "season")
  load(tab, file_of(june_rows + three_bad_rows))
  expect bad_rows(tab) == [
    "Row 6: It gives the customer Birch Farm a second address. An earlier row has east 20, north 15.",
    "Row 7: date has to be a real date, like 2026-06-08 or 6/8/2026 (month first), but it's “2026-06-31”.",
    "Row 8: It has a return with no return_minutes. Fill in both return cells, or neither.",
  ]
  expect not is_asking(tab) and saved(tab, "season") == before
  expect scope(tab) == ["1 of 4 jobs", "Walk-in"]
  tab.click("Close")
  expect bad_rows(tab) == []
}

test "a cell that's past a limit is refused with that limit" {
  tab = open_rows(
    four_rows + [
      "2026-06-10,Walk-in,0,0,Gates,30,,,,,,2026-06-10,15",
      "2026-06-10,Walk-in,0,0,Gates,30,,,,,,2026-06-10,0",
      "2026-06-10,Walk-in,0,0,Gates,30,100000,,,,,,",
      "2026-06-10,Walk-in,31,0,Gates,30,,,,,,,",
    ]
  )
  expect bad_rows(tab) == [
    "Row 6: return_date has to be later than the job's date.",
    "Row 7: return_minutes has to be a whole number from 1 to 720, but it's “0”.",
    "Row 8: billed has to be blank, or from $0 to $99,999.99, but it's “100000”.",
    "Row 9: east has to be whole miles from -30 to 30, but it's “31”.",
  ]
}

test "a customer and a supplier may have one name, each with its own address and spelling" {
  rows: List<Text> = [
    "2026-06-09,Metal Mart,4,6,Gates,60,,metal mart,5,14,20,,",
    "2026-06-11,METAL MART,4,6,gates,30,,Metal Mart,5,14,10,,",
  ]
  tab = open_rows(rows)
  expect scope(tab) == ["All 2 jobs"] and verdict(tab) == ["$16.84", "$156"]
  expect saved_file(tab).lines()[2] == "2026-06-11,Metal Mart,4,6,Gates,30,,metal mart,5,14,10,,"
  load(tab, file_of(rows + ["2026-06-12,Metal Mart,4,6,Gates,30,,Metal Mart,4,6,10,,"]))
  expect bad_rows(tab) == [
    "Row 4: It gives the supplier metal mart a second address. An earlier row has east 5, north 14.",
  ]
}

test "a sixth stop is refused by its day, and the mended file loads" {
  tab = open_tab("/")
  load(tab, file_of(june_rows + walk_ins(5, "2026-06-05")))
  expect bad_rows(tab)
    == ["Row 10: Jun 5, 2026 already has 5 stops, which is all that a day holds."]
  load(tab, file_of(june_rows + walk_ins(4, "2026-06-05")))
  expect scope(tab) == ["All 8 jobs"] and bad_rows(tab) == []
}

test "every job is saved, whatever is selected, and loads back with the same figures" {
  tab = open_tab("/")
  before = ranking(tab)
  tab.click(css(".rank[data-customer='Hollis Dairy']"))
  tab.click("Save jobs")
  [file] = tab.downloads() else panic("one file is saved")
  rows = file.text().lines()
  expect file.name == "jobs.csv" and rows[0] == headings and rows.size == 90
  expect rows[1..].all(row => row.split(',').list()[Int(Column.billed)] == "")
  load(tab, file.text())
  expect scope(tab) == ["All 89 jobs"] and verdict(tab) == ["$54.11", "$47"]
  expect ranking(tab) == before
}

test "the form has his names, and Save jobs is off once the last job is gone" {
  tab = open_tab("/")
  load(tab, file_of(june_rows[..1]))
  expect tab.is_enabled("Save jobs")
  tab.click(css(".jobs button", text: "Ames, Ltd"))
  tab.click("Remove")
  expect tab.is_disabled("Save jobs")
  tab.click("Try a job on this day")
  expect tab.texts(css("dialog option")) == ["Ames, Ltd, 35 mi", "Gates", "None", "Metal Mart"]
  tab.click("Save")
  expect scope(tab) == ["All 1 job"]
}

test "a name with no jobs stays in the ranking, but isn't saved in the file" {
  tab = open_june()
  tab.click(css(".jobs button", text: "Cole Dairy"))
  tab.click("Remove")
  expect ranking(tab).has("Cole Dairy | –")
  file = saved_file(tab)
  expect file.lines().size == 4 and not file.contains("Cole Dairy")
}

test "a file with no jobs, or with many bad rows, says so" {
  tab = open_tab("/")
  load(tab, headings)
  expect tab.is_visible("It has no jobs in it.")
  load(tab, file_of(walk_ins(11, "")))
  expect bad_rows(tab).size == 10 and tab.is_visible("There are more bad rows after these.")
  expect scope(tab) == ["All 89 jobs"]
}

fn with_notes(notes: [Text]) -> Text {
  rows = List.filled_by(four_rows.size, i => "{four_rows[i]},{notes[i]}")
  "{headings},notes\n{rows.join("\n")}\n"
}

test "ditto marks that would swallow a row have the file refused, and change nothing" {
  tab = open_june()
  tab.click(css(".rank[data-customer='Walk-in']"))
  before = saved(tab, "season")
  in_notes = with_notes(["cash", `"`, `"`, "card"])
  in_names = file_of(four_rows).replace("Cole Dairy", `"`).replace("Dunn Quarry", `"`)
  load(tab, each(in_notes, in_names))
  expect bad_rows(tab) == [
    "Row 3: A cell that starts here holds a line break and 12 or more commas. A quote there, such as a ditto mark, may have swallowed the rows below.",
  ]
  expect not is_asking(tab) and saved(tab, "season") == before
  expect scope(tab) == ["1 of 4 jobs", "Walk-in"]
}

test "a note of two lines loads" {
  tab = open_tab("/")
  load(tab, with_notes(["", "\"gate, latch\nand hinge\"", "", ""]))
  expect scope(tab) == ["All 4 jobs"] and verdict(tab) == ["$56.54", "$26"]
}

test "stored jobs with a name that looks like swallowed rows still open, but their file is refused" {
  tab = open_five_jobs()
  stored = json.encode(five_jobs()).replace("Main St Diner", `Main St\n,,,,,,,,,,,,Diner`)
  tab.store(:local, "season", stored)
  tab.reload()
  expect scope(tab) == ["All 5 jobs"] and verdict(tab) == ["$51.74", "$26"]
  load(tab, saved_file(tab))
  expect bad_rows(tab).size == 1 and bad_rows(tab)[0].starts_with("Row 4: A cell that starts here")
  expect saved(tab, "season") == stored
}

test "American dates load, even mixed with the other form, and are saved with dashes" {
  tab = open_rows([
    "6/5/2026,Birch Farm,4,6,Gates,60,,,,,,6/8/2026,30",
    "06/08/2026,Cole Dairy,12,5,Augers,50,,,,,,,",
    "2026-06-08,Dunn Quarry,17,13,Augers,90,,,,,,,",
    "6/9/2026,Walk-in,0,0,Gates,45,,Metal Mart,5,14,20,,",
  ])
  expect scope(tab) == ["All 4 jobs"] and verdict(tab) == ["$56.54", "$26"]
  tab.click("Mon, Jun 8")
  expect tab.texts(css(".shares button")).sorted()
    == ["Birch Farm", "Cole Dairy", "Dunn Quarry", "Metal Mart"]
  expect saved_file(tab).lines() == file_of(four_rows).lines()
}

test "any other date is refused, with a reason that shows both forms" {
  tab = open_tab("/")
  for date in ["13/6/2026", "6/31/2026", "6/8/26", "2026/06/08"] {
    load(tab, file_of(four_rows + walk_ins(1, date)))
    expect bad_rows(tab) == [
      "Row 6: date has to be a real date, like 2026-06-08 or 6/8/2026 (month first), but it's “{date}”.",
    ]
  }

  expect scope(tab) == ["All 89 jobs"]
}
