import test_tabs { BrowserTab, css, wait }
import ../tabs { lines, open_five_jobs, scope, verdict }

with test_tabs

// The name, jobs, hourly rate and fee in each of the ranking's first rows.
fn top_ranks(tab: BrowserTab, count: Int) -> List<Text> {
  lines(tab.texts(css(".rank :is(.name, .count, .hourly, .fee)"))[..count * 4], 4)
}

test "customers are ranked by what they really pay, each with a fee of their own" {
  tab = open_five_jobs()
  expect top_ranks(tab, 5) == [
    "St. Anne School | 1 | $90.34 | No fee",
    "Main St Diner | 1 | $75.78 | No fee",
    "Hollis Dairy | 2 | $67.14 | No fee",
    "Loon Lake Marina | 1 | $13.81 | +$303",
    "Alder Brewing | 0 | – | –",
  ]
}

test "the bars and the map agree with the ranking" {
  tab = open_five_jobs()
  wait(1s)
  per_dollar = tab.bounding_boxes(css(".rank .track"))[0].width / 100.0
  bars = tab.bounding_boxes(css(".rank .bar"))
  expect bars.map(bar => (bar.width / per_dollar).round()) == [90.0, 76.0, 67.0, 14.0]
  target = tab.bounding_boxes(css(".rank .target"))[0]
  expect ((target.x - bars[0].x) / per_dollar).round() == 60.0

  // The marina took longer than the school, though far less of it was at the torch.
  pins = tab.bounding_boxes(css(".pin circle"))
  expect pins[3].width > pins[0].width > pins[2].width > pins[1].width
  expect tab.texts(css(".pin .price")) == ["$90", "$75", "$67", "$13"]
  expect tab.count(css(".pin .met")) == 3
  marina = css(".pin[data-customer='Loon Lake Marina'] circle.short")
  expect tab.attribute(marina, "cx") == "-170" and tab.attribute(marina, "cy") == "-100"
}

test "customers can be picked from the ranking or the map, and let go again" {
  tab = open_five_jobs()
  tab.click(css(".rank[data-customer='Loon Lake Marina']"))
  expect verdict(tab) == ["$13.81", "$303"]
  tab.click(css(".pin[data-customer='Hollis Dairy'] .price"))
  expect scope(tab) == ["3 of 5 jobs", "Loon Lake Marina", "Hollis Dairy"]
  expect verdict(tab) == ["$34.65", "$91"]
  expect tab.texts(css(".rank:not(.left-out) .name")) == ["Hollis Dairy", "Loon Lake Marina"]
  expect top_ranks(tab, 1) == ["St. Anne School | 1 | $90.34 | No fee"]
  tab.click(css(".rank[data-customer='Loon Lake Marina']"))
  expect scope(tab) == ["2 of 5 jobs", "Hollis Dairy"]
}

test "a brush redraws the ranking, and the job that's left keeps its half of the trip" {
  tab = open_five_jobs()
  tab.type("Job size up to", "60")
  expect top_ranks(tab, 2)
    == ["Main St Diner | 1 | $75.78 | No fee", "Hollis Dairy | 1 | $56.87 | +$5"]
}

test "picking a kind of work redraws the ranking and the map" {
  tab = open_five_jobs()
  tab.click(css(".tile[data-kind='Gates and rails']"))
  expect top_ranks(tab, 3) == [
    "St. Anne School | 1 | $90.34 | No fee",
    "Hollis Dairy | 1 | $56.87 | +$5",
    "Main St Diner | 0 | – | –",
  ]
  expect tab.texts(css(".pin .price")) == ["$90", "$56"]
}
