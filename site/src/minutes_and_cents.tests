// Each time is shown to the nearest minute, and each sum to the nearest cent. adding_up.tests
// checks that those figures make their totals.
import test_tabs { BrowserTab, css, open_tab }
import ./tabs { enter, job_rows, open_four_jobs, open_rows, shares, verdict }

with test_tabs

fn workings(tab: BrowserTab) -> Text { tab.texts(css("#workings"))[0] }
fn four_times(tab: BrowserTab) -> List<Text> { tab.texts(css(".time-spent dd")) }

test "a fresh page's verdict is in whole minutes" {
  tab = open_tab("/")
  expect verdict(tab) == ["$54.11", "$47"] and workings(tab).ends_with("over 259 h 42 min.")
  expect four_times(tab) == ["133 h 15 min", "61 h 38 min", "33 h 28 min", "31 h 21 min"]
}

test "a loaded file's verdict is in whole minutes and cents" {
  tab = open_four_jobs()
  expect verdict(tab) == ["$56.54", "$26"]
  expect workings(tab) == "$490.00 billed, less $57.40 for the truck, over 7 h 39 min."
  expect four_times(tab) == ["4 h 5 min", "2 h 4 min", "50 min", "40 min"]

  // These figures make their totals by themselves.
  expect tab.count(css(".rounding")) == 0
}

test "the day's table is in minutes alone" {
  tab = open_four_jobs()
  tab.click("Mon, Jun 8")
  expect shares(tab) == [
    "Birch Farm | Unpaid return, for the Jun 5 job | 40 min | 10 min | $3.62",
    "Metal Mart | Supplies for Walk-in | 76 min | 30 min | $10.38",
    "Dunn Quarry | Augers, 1 h 30 min | 120 min | 60 min | $20.88",
    "Cole Dairy | Augers, 50 min | 68 min | 24 min | $8.52",
    "The round trip | 62 miles | 304 min | 124 min | $43.40",
  ]
}

test "in the table of jobs, 59 min 40 s of driving reads as an hour" {
  expect job_rows(open_four_jobs()) == [
    "Birch Farm | $43.77 | Jun 5 | 1 h | 40 min | – | 40 min | $120.00 | $17.62",
    "Walk-in | $50.46 | Jun 9 | 45 min | 0 min | 50 min | – | $90.00 | $10.38",
    "Dunn Quarry | $63.78 | Jun 8 | 1 h 30 min | 1 h | – | – | $180.00 | $20.88",
    "Cole Dairy | $73.84 | Jun 8 | 50 min | 24 min | – | – | $100.00 | $8.52",
  ]
}

test "one job's rate and fee come from its exact share" {
  tab = open_four_jobs()
  tab.click(css(".rank[data-customer='Dunn Quarry']"))
  expect workings(tab) == "$180.00 billed, less $20.88 for the truck, over 2 h 30 min."

  // The figures as they're written would give $63.64.
  expect verdict(tab) == ["$63.78", "$16"]
}

test "a bill at the torch rate is shown to the nearest cent" {
  tab = open_four_jobs()
  enter(tab, "Torch rate", "125")
  expect job_rows(tab)[3]
    == "Cole Dairy | $77.20 | Jun 8 | 50 min | 24 min | – | – | $104.17 | $8.52"
  expect workings(tab).starts_with("$510.42 billed,") and verdict(tab) == ["$59.21", "$21"]
}

test "the verdict rounds its totals once, and shows what its four times lack" {
  // Each job bears 5 min 20 s of Friday's trip and of Monday's, and $3.73 1/3 in all.
  tab = open_rows(["Gates", "Tanks", "Tanks"].map(kind => {
    "2026-06-08,Diner,1,3,{kind},20,,Yard,2,2,5,,"
  }))

  enter(tab, "Torch rate", "100")
  expect workings(tab) == "$100.00 billed, less $11.20 for the truck, over 1 h 47 min."
  expect tab.texts(css(".rounding"))
    == ["Rounding, over all 3 jobs: Driving +1 min, Supplies +1 min, Billed +$0.01, Truck +$0.01"]
  tab.click(css(".tile[data-kind='Gates']"))
  expect workings(tab) == "$33.33 billed, less $3.73 for the truck, over 36 min."
  expect four_times(tab) == ["20 min", "5 min", "10 min", "0 min"]
  expect tab.texts(css(".rounding")) == ["Rounding +1 min"]
}

test "jobs whose driving is shown alike are still sorted by its exact time" {
  // The diner's three jobs have 5 min 20 s each, and the mill's five have 4 min 48 s. The diner
  // comes first both in the file and by its hourly rate.
  tab = open_rows(
    List.filled(3, "2026-06-08,Diner,1,3,Gates,20,,,,,,,")
      + List.filled(5, "2026-06-09,Mill,3,3,Gates,20,,,,,,,")
  )
  tab.click(css(".jobs th button", text: "Driving"))
  expect tab.texts(css(".jobs td:nth-child(5)")) == List.filled(8, "5 min")
  expect tab.texts(css(".jobs .job-link")).join(" ") == "Mill Mill Mill Mill Mill Diner Diner Diner"
}

// Seconds were written as "40 s", and a part of a cent as "1/3".
fn is_too_fine(word: Str) -> Bool {
  is_fraction = word.cut('/') is (above, some(_)) and above.to_int() is not none
  has_long_cents = word.contains("$")
    and word.cut('.').1 is some(rest)
    and rest.bytes.count(it => it.is_digit()) > 2
  word is "s" | "s." or is_fraction or has_long_cents
}

expect ["s", "1/3", "$20.883"].all(word => is_too_fine(word)) and not is_too_fine("$20.88,")

test "nothing on the page has seconds or a part of a cent, with or without a selection" {
  tab = if each(true, false) { open_tab("/") } else { open_four_jobs() }
  enter(tab, "Torch rate", "125")
  enter(tab, "Truck cost", "67")
  tab.click("Previous day")
  for picked in 0..3 {
    if picked > 0 { tab.click(css(".rank:nth-of-type({picked})")) }

    // The whole screen's text would run one cell's digits into the next.
    written = tab.texts(css("p, .dashboard :not(:has(*))")).join(" ")
    expect written.contains(four_times(tab)[1]) and written.contains("The round trip")
    expect written.words().list().filter(word => is_too_fine(word)) == []
  }
}
