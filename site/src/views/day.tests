import test_tabs { BrowserTab, css, wait }
import ../rules/calendar { workday }
import ../rules/diaries { plain_job, season_of }
import ../tabs { enter, open_five_jobs, open_june, open_with, scope, shares, verdict }

with test_tabs

// The height of every piece of the days' bars, and of the open day's orders.
fn piece_heights(tab: BrowserTab) -> List<F64> {
  wait(1s)
  tab.bounding_boxes(css(".day span, .pile span")).map(box => (box.height * 10.0).round())
}

test "a day's shares add up to its round trip, which is the one on the map" {
  tab = open_five_jobs()
  tab.click("Wed, Mar 4")
  expect shares(tab) == [
    "Loon Lake Marina | Aluminum, 1 h 30 min | 108 min | 86 min | $21.50",
    "St. Anne School | Gates and rails, 4 h | 44 min | 22 min | $5.50",
    "The round trip | 54 miles | 152 min | 108 min | $27.00",
  ]
  expect tab.attribute(css(".road"), "d") == "M0 0 H-170 V-100 H-50 V-60 H0 V0"
  expect tab.attribute(css(".marker.stop-1 circle"), "cx") == "-50"
}

test "a supply run and a return visit name the job that they count against" {
  tab = open_five_jobs()
  tab.click("Tue, Mar 3")
  expect shares(tab)[1] == "Gas depot | Supplies for Loon Lake Marina | 52 min | 44 min | $11.00"
  tab.click("Next day")
  tab.click("Next day")
  expect shares(tab)[0]
    == "Loon Lake Marina | Unpaid return, for the Mar 4 job | 108 min | 108 min | $27.00"
  expect tab.is_checked("Thu, Mar 5")
}

test "jobs at one address bear the same even when the cents don't divide" {
  jobs = [1, 2, 3].map(id => plain_job(id, workday(0), :diner, :gates, 15 * id))
  tab = open_with(season_of(jobs))
  enter(tab, "Truck cost", "70")
  tab.click("Mon, Mar 2")
  expect tab.texts(css(".shares .share")) == ["5 min", "5 min", "5 min", "+1 min", "16 min"]
  expect tab.texts(css(".shares .cost")) == ["$1.87", "$1.87", "$1.87", "−$0.01", "$5.60"]
  expect shares(tab)[3] == "Rounding | Charged to no job | – | +1 min | −$0.01"

  // At this price the cents divide, and the minutes still don't.
  enter(tab, "Truck cost", "60")
  expect tab.texts(css(".shares .cost")) == ["$1.60", "$1.60", "$1.60", "–", "$4.80"]

  // Their markers stand side by side, around the diner at 10.
  expect [0, 1, 2].filter_map(stop => tab.attribute(css(".marker.stop-{stop} circle"), "cx"))
    == ["-7", "10", "27"]
}

test "a selection fades the days that it leaves out, and moves no share" {
  tab = open_five_jobs()
  tab.click("Wed, Mar 4")
  before = shares(tab)
  tab.click(css(".rank[data-customer='Loon Lake Marina']"))
  expect shares(tab) == before
  expect tab.count(css(".day:not(.left-out)")) == 3
}

test "no way of selecting redraws a day's bar, shares, route or orders" {
  set_time_limit(120s)
  tab = open_five_jobs()
  tab.click("Wed, Mar 4")
  drawn = (piece_heights(tab), shares(tab), tab.attribute(css(".road"), "d"))

  // Each of these leaves out one of Wednesday's two jobs, and some other day's.
  for way in 0..4 {
    match way {
      0 => tab.type("Distance up to", "12")
      1 => tab.type("Job size over", "90")
      2 => tab.click(css(".rank[data-customer='Loon Lake Marina']"))
      else => tab.click(css(".tile[data-kind='Gates and rails']"))
    }

    expect scope(tab)[0] == if way == 2 { "1 of 5 jobs" } else { "2 of 5 jobs" }
    expect (piece_heights(tab), shares(tab), tab.attribute(css(".road"), "d")) == drawn
    tab.click("Show all")
  }
}

test "a day's bar shows how it was spent" {
  tab = open_five_jobs()

  // The longest day is Wednesday, at 438 minutes. Tuesday has 30, 8 and 64, and Thursday has 153.
  heights = tab.bounding_boxes(css(".week:first-child .day span")).map(box => box.height)
  longest = heights[8] + heights[9]
  minutes = heights.map(height => (height / longest * 438.0).round())
  expect minutes[4..8] == [30.0, 8.0, 64.0, 0.0] and minutes[12..16] == [0.0, 0.0, 0.0, 153.0]
}

test "the days stop at each end of the season, and a day off says so" {
  tab = open_five_jobs()
  tab.click("Mon, Mar 2")
  expect tab.is_disabled("Previous day") and not tab.is_disabled("Next day")
  tab.click("Fri, Apr 24")
  expect tab.is_disabled("Next day") and tab.is_visible("The truck stayed at the shop.")
}

test "a job on a Sunday next year can be opened, and its supplies are fetched on the Friday" {
  tab = open_five_jobs()
  expect not tab.is_visible("Weeks") and not tab.is_visible("Sat, Mar 7")
  tab.click("Try a job on this day")
  tab.type("Done on", "2027-03-07")
  tab.type("Supplies the weekday before", "Gas depot")
  tab.click("Save")
  expect tab.is_checked("Sun, Mar 7, 2027") and shares(tab)[0].starts_with("Hollis Dairy")
  for _ in 0..2 { tab.click("Previous day") }
  expect tab.is_checked("Fri, Mar 5, 2027") and shares(tab)[0].starts_with("Gas depot")
  tab.type("Weeks", "Mar 2, 2026 to Apr 26, 2026")
  expect tab.is_checked("Mon, Mar 2, 2026") and tab.is_visible("Sat, Mar 7, 2026")

  // The open day goes with the job that it was there for.
  tab.type("Weeks", "Feb 1, 2027 to Mar 28, 2027")
  tab.click("Undo")
  expect tab.is_checked("Mon, Mar 2")
}

test "June's days are shared, and work at the shop is in the first distance band" {
  tab = open_june()
  if each(false, true) {
    tab.click(css("#by-distance .column:first-child"))
    expect scope(tab) == ["1 of 4 jobs", "Up to 5 mi"]
      and verdict(tab) == ["$180.00", "None needed"]
  }

  tab.click("Fri, Jun 5")
  expect shares(tab) == [
    "Metal Mart | Supplies for Ames, Ltd | 20 min | 20 min | $7.00",
    "The round trip | 10 miles | 20 min | 20 min | $7.00",
  ]
  tab.click("Sat, Jun 6")
  expect shares(tab)[..2] == [
    "Ames, Ltd | Gates, 50 min | 140 min | 70 min | $24.50",
    "Birch Farm | Augers, 5 h | 140 min | 70 min | $24.50",
  ]
  tab.click("Tue, Jun 9")
  expect shares(tab)[..3] == [
    "Ames, Ltd | Unpaid return, for the Jun 6 job | 140 min | 120 min | $42.00",
    "Cole Dairy | Augers, 1 h | 60 min | 40 min | $14.00",
    "Walk-in | Gates, 30 min | 0 min | 0 min | $0.00",
  ]
}
