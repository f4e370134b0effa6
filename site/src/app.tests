import test_tabs { css, open_tab, wait }
import ./rules/calendar { workday }
import ./rules/cast { Customer }
import ./rules/diaries { plain_job, season_of }
import ./rules/season { Season }
import ./rules/spreadsheets { file_of, june_rows, walk_ins }
import ./tabs {
  enter, load, open_file, open_five_jobs, open_june, open_with, ranking, scope, shares, verdict,
}

with test_tabs

const example: [u8] = embed "../../example.csv"

test "the example in README.md runs as it's shown" {
  tab = open_file(example.utf8() else panic("it's text"))
  expect scope(tab) == ["All 4 jobs"] and verdict(tab) == ["$56.54", "$26"]
  tab.click(css(".rank[data-customer='Birch Farm']"))
  expect verdict(tab) == ["$43.77", "$62"]
  tab.click("Show all")
  tab.click("Mon, Jun 8")
  stops = shares(tab)
  expect stops[0] == "Birch Farm | Unpaid return, for the Jun 5 job | 40 min | 10 min | $3.62"
  expect stops[4] == "The round trip | 62 miles | 304 min | 124 min | $43.40"
  expect tab.is_visible("Why these shares?")
}

test "the verdict shows the real rate, where the time went, and the fee" {
  tab = open_five_jobs()
  expect verdict(tab) == ["$51.74", "$26"]
  expect tab.is_visible("He charges $100 an hour, and really earns")
  expect tab.is_visible("Callout fee to reach $60 an hour")
  expect tab.texts(css("#workings"))
    == ["$900.00 billed, less $85.00 for the truck, over 15 h 45 min."]
  expect tab.texts(css(".time-spent dd")) == ["9 h", "3 h 8 min", "1 h 4 min", "2 h 33 min"]
  expect tab.texts(css("#fee-effect")) == ["That brings in $130 more, and makes it $60.00 an hour."]
  expect tab.texts(css("#still-short"))
    == ["Taken one by one, 1 of the 5 jobs would still fall short."]
}

test "every figure in the verdict is for the selected jobs alone" {
  tab = open_five_jobs()
  tab.type("Distance over", "16")

  // The dairy's two jobs and the marina's keep $372.50 over 645 minutes. The fee adds 3 × $91.
  expect verdict(tab) == ["$34.65", "$91"]
  expect tab.texts(css("#workings"))
    == ["$450.00 billed, less $77.50 for the truck, over 10 h 45 min."]
  expect tab.texts(css(".time-spent dd")) == ["4 h 30 min", "2 h 38 min", "1 h 4 min", "2 h 33 min"]
  expect tab.texts(css("#fee-effect, #still-short")) == [
    "That brings in $273 more, and makes it $60.04 an hour.",
    "Taken one by one, 1 of the 3 jobs would still fall short.",
  ]

  // The dairy meets the target as a whole, but its shorter job doesn't. The marina isn't counted.
  tab.type("Distance up to", "20")
  expect tab.texts(css("#fee-effect, #still-short")) == [
    "This work already meets his target.",
    "Taken one by one, 1 of the 2 jobs would still fall short.",
  ]
}

test "a job that its fee brings exactly to the target isn't said to fall short" {
  tab = open_with(season_of([plain_job(1, workday(0), :marina, :gates, 15)]))
  expect tab.texts(css("#fee-effect, #still-short"))
    == ["That brings in $125 more, and makes it $60.00 an hour."]
}

test "the bar of time spent is drawn from the same figures" {
  tab = open_five_jobs()
  wait(1s)
  whole = tab.bounding_box(css(".time-spent .bar")).width
  parts = tab.bounding_boxes(css(".time-spent .bar span"))
  expect parts.map(part => (part.width / whole * 945.0).round()) == [540.0, 188.0, 64.0, 153.0]
}

test "a rate that's exactly the target meets it" {
  tab = open_five_jobs()
  enter(tab, "Truck cost", "0")
  enter(tab, "Torch rate", "105")
  expect verdict(tab) == ["$60.00", "None needed"] and tab.count(css(".rate.met")) == 1
  enter(tab, "Target", "61")
  expect tab.count(css(".rate.short")) == 1
}

test "everything is colored by whether it meets the target" {
  set_time_limit(120s)
  tab = open_five_jobs()

  // The dairy's shorter job, at $56.87, is the nearest to the target.
  for (target, short) in [("56", 1), ("57", 2)] {
    enter(tab, "Target", target)
    expect tab.count(css(".jobs .short")) == short
    expect tab.count(css("#by-size .dot.short")) == short
    expect tab.count(css("#by-size .bar.short")) == short
    expect tab.count(css("#by-size .figure.short")) == short
  }

  tab.type("Job size up to", "60")
  tab.click(css(".rank[data-customer='Hollis Dairy']"))
  for (target, tone) in [("56", "met"), ("57", "short")] {
    enter(tab, "Target", target)
    for place in [
      ".tile",
      ".phone-bar",
      ".rank[data-customer='Hollis Dairy']",
      ".pin[data-customer='Hollis Dairy']",
    ] {
      expect tab.count(css("{place} .{tone}")) == 1
    }

    tab.click(css(".jobs button", text: "Hollis Dairy"))
    expect tab.texts(css("#forecast .{tone}")) == ["$56.87"]
    tab.click("Cancel")
  }
}

test "each price changes the verdict, and is kept" {
  tab = open_five_jobs()
  enter(tab, "Target", "80")
  expect verdict(tab) == ["$51.74", "$89"]
  enter(tab, "Truck cost", "0")
  expect verdict(tab) == ["$57.14", "$72"]
  enter(tab, "Torch rate", "140")
  expect verdict(tab) == ["$80.00", "None needed"]
  tab.reload()
  expect verdict(tab) == ["$80.00", "None needed"]
}

test "the torch rate moves only the job with no bill, and a bill can be blanked" {
  tab = open_june()
  enter(tab, "Torch rate", "150")
  expect ranking(tab)
    == ["Walk-in | $180.00", "Birch Farm | $117.64", "Ames, Ltd | $31.70", "Cole Dairy | −$8.40"]
  expect verdict(tab) == ["$70.31", "None needed"]
  enter(tab, "Torch rate", "120")
  tab.click(css(".jobs button", text: "Cole Dairy"))
  tab.type("Billed, without materials", "")
  expect tab.texts(css("#forecast")) == ["It really pays $63.60 an hour, and needs a $11 callout."]
  tab.click("Save")
  expect verdict(tab) == ["$68.15", "$7"]
}

test "a price that makes no sense changes nothing" {
  tab = open_five_jobs()
  enter(tab, "Target", each("", "0", "-5", "501", "7.5"))
  expect verdict(tab) == ["$51.74", "$26"]
}

test "the prices' fields have their limits" {
  tab = open_five_jobs()
  fields = ["Torch rate", "Truck cost", "Target"]
  expect fields.filter_map(field => tab.attribute(field, "min")) == ["1", "0", "1"]
  expect fields.filter_map(field => tab.attribute(field, "max")) == ["500", "500", "500"]
}

test "a season with no jobs has no rate and no fee" {
  tab = open_with(Season(cast.names()))
  expect verdict(tab) == []
  expect tab.is_visible("There are no jobs to add up.")
}

test "a saved season that can't be read gives way to the sample" {
  tab = open_tab("/")
  first = verdict(tab)
  tab.store(:local, "season", `{"jobs": [{"id": 1}]}`)
  tab.reload()
  expect verdict(tab) == first and first.size == 2
}

test "nothing that's clicked or typed makes the page panic" {
  set_time_limit(120s)
  tab = open_five_jobs()
  tab.run_random_steps(120)
}

test "on a phone the page fits, and the figures stay in sight while brushing" {
  tab = open_five_jobs()
  tab.resize(360, 740)
  tab.type("Distance over", "16")
  expect tab.texts(css(".phone-bar strong")) == ["3", "$34.65", "$91"]
  expect tab.texts(css(".phone-bar p"))[0] == "3 of 5 jobs"
  expect not tab.overflows_horizontally(css("html"))
  tab.click("Clear")
  expect tab.texts(css(".phone-bar strong")) == ["5", "$51.74", "$26"]
}

test "a season with every day full can be brushed and changed" {
  set_time_limit(120s)
  tab = open_with(season_of(List.filled_by(200, id => {
    plain_job(id, workday(id / 5), Customer.all[id % 10], :gates, 60)
  })))

  tab.type("Distance up to", "4")
  expect scope(tab)[0] == "20 of 200 jobs"
  tab.click("Mon, Mar 2")
  tab.click(css(".shares button", text: "Main St Diner"))
  tab.type("Customer", "Loon Lake Marina, 27 mi")
  tab.click("Save")
  expect scope(tab)[0] == "19 of 200 jobs"
}

test "no caption calls his jobs made up or billed alike" {
  tab = open_tab("/")
  phrases = ["made-up", "is made up", "same rate", "He charges", "is billed", "bills for time"]
  expect phrases.all(phrase => tab.screen().contains(phrase))
  load(tab, file_of(each(june_rows, walk_ins(1, "2026-06-05"))))
  wait(1s)
  expect phrases.filter(phrase => tab.screen().contains(phrase)) == []
}
