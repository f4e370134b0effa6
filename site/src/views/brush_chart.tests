import test_tabs { css, wait }
import ../tabs {
  band_x, click_band, drag_bands, enter, open_five_jobs, plot, point_at_band, press_band, scope,
  set_minutes, verdict,
}

with test_tabs

test "each band shows what its jobs earn together" {
  tab = open_five_jobs()

  // The dairy's two jobs keep $282 over 252 minutes. The mean of their rates would be $65.
  expect tab.texts(css("#by-distance .figure")) == ["$75", "–", "$90", "–", "$67", "–", "$13"]
  expect tab.texts(css("#by-size .figure")) == ["$75", "$56", "$13", "$73", "–", "–", "–", "$90"]
}

test "bars, dots and the target are drawn to one scale" {
  tab = open_five_jobs()
  wait(1s)
  area = tab.bounding_box(plot(:distance))
  floor = area.y + area.height - 1.0
  per_dollar = (area.height - 1.0) / 100.0
  bars = tab.bounding_boxes(css("#by-distance .bar"))
  dots = tab.bounding_boxes(css("#by-distance .dot"))
  expect bars.map(bar => (bar.height / per_dollar).round()) == [76.0, 90.0, 67.0, 14.0]
  expect dots.map(dot => ((floor - dot.y - 3.0) / per_dollar).round())
    == [73.0, 57.0, 76.0, 14.0, 90.0]
  expect dots.map(dot => ((dot.x + 3.0 - area.x) / area.width * 28.0).ceil())
    == [18.0, 18.0, 4.0, 27.0, 11.0]
  target = tab.bounding_box(css("#by-distance .target"))
  expect ((floor - target.y - 1.0) / per_dollar).round() == 60.0
}

test "a loss hangs below a line at $0" {
  tab = open_five_jobs()
  expect not tab.is_visible("$0")

  // The marina's 119 miles now cost $238, against a bill of $150.
  enter(tab, "Truck cost", "200")
  wait(1s)
  expect tab.texts(css("#by-distance .figure"))[6] == "−$14"
  loss = tab.bounding_box(css("#by-distance .column:nth-child(7) .bar"))
  expect (loss.y - tab.bounding_box(css("#by-distance .zero")).y).abs() <= 1.0
    and loss.height > 10.0
}

test "a selection that leaves out the loss keeps the scale" {
  tab = open_five_jobs()
  enter(tab, "Truck cost", "200")
  wait(1s)
  diner = css("#by-distance .column:nth-child(1) .bar")
  before = tab.bounding_box(diner).height
  tab.click(css(".rank[data-customer='Main St Diner']"))
  wait(1s)
  expect tab.bounding_box(diner).height.round() == before.round()
}

test "a dot says which job it is" {
  tab = open_five_jobs()
  wait(1s)
  tab.hover(css("#by-size .dot:last-child"))
  wait(1s)
  expect tab.is_visible("St. Anne School, Mar 4: $90.34 an hour")
}

test "dragging either way selects the far jobs, and redraws the other chart" {
  tab = open_five_jobs()
  (from, to) = each((4, 6), (6, 4))
  drag_bands(tab, :distance, from, to)
  expect scope(tab) == ["3 of 5 jobs", "Over 16, up to 28 mi"]
  expect verdict(tab) == ["$34.65", "$91"]
  expect tab.texts(css("#by-size .figure")) == ["–", "$56", "$13", "$73", "–", "–", "–", "–"]
  expect tab.texts(css("#by-distance .figure")) == ["$75", "–", "$90", "–", "$67", "–", "$13"]
  expect tab.texts(css("#by-distance .column:not(.left-out) .figure")) == ["$67", "–", "$13"]
  expect tab.value("Distance over") == "16"
  expect tab.count(css("#by-size .dot")) == 3 and tab.count(css("#by-size .dot.left-out")) == 0
  expect tab.count(css("#by-distance .dot.left-out")) == 2 and tab.count(css(".brushed")) == 3
}

test "picking a customer or a kind of work redraws both charts" {
  tab = open_five_jobs()
  tab.click(css(".rank[data-customer='Hollis Dairy']"))
  expect tab.texts(css("#by-distance .figure")) == ["–", "–", "–", "–", "$67", "–", "–"]
  expect tab.texts(css("#by-size .figure")) == ["–", "$56", "–", "$73", "–", "–", "–", "–"]
  expect tab.count(css("#by-distance .dot")) == 2 and tab.count(css("#by-size .dot")) == 2
  tab.click(css(".tile[data-kind='Gates and rails']"))
  expect tab.texts(css("#by-distance .figure")) == ["–", "–", "–", "–", "$56", "–", "–"]
  expect tab.texts(css("#by-size .figure")) == ["–", "$56", "–", "–", "–", "–", "–", "–"]
  expect tab.count(css("#by-distance .dot")) == 1 and tab.count(css("#by-size .dot")) == 1
}

test "a job keeps its share when the one that it shared a trip with is filtered out" {
  tab = open_five_jobs()
  tab.type("Job size over", "210")
  expect scope(tab) == ["1 of 5 jobs", "Over 3½, up to 4 h"]
  expect verdict(tab) == ["$90.34", "None needed"]
}

test "a click selects one band, and a second lets it go" {
  tab = open_five_jobs()
  click_band(tab, :distance, 0)
  expect scope(tab) == ["1 of 5 jobs", "Up to 4 mi"]
  click_band(tab, :distance, 0)
  expect scope(tab) == ["All 5 jobs"]
}

test "a drag that leaves the chart stops at its edge" {
  tab = open_five_jobs()
  drag_bands(tab, :distance, 2, -2)
  expect scope(tab) == ["2 of 5 jobs", "Up to 12 mi"]
}

test "Escape calls a drag off" {
  tab = open_five_jobs()
  drag_bands(tab, :distance, 0, 2)
  press_band(tab, :distance, 4)
  point_at_band(tab, :distance, 5)
  tab.press("escape")
  point_at_band(tab, :distance, 6)
  tab.pointer_up()
  expect scope(tab) == ["2 of 5 jobs", "Up to 12 mi"]
}

test "a drag that the browser takes over is called off, and the next one works" {
  tab = open_five_jobs()
  press_band(tab, :distance, 4)
  point_at_band(tab, :distance, 5)
  tab.fire_event(plot(:distance), "pointercancel")
  expect scope(tab) == ["All 5 jobs"]
  tab.pointer_up()
  drag_bands(tab, :distance, 0, 2)
  expect scope(tab) == ["2 of 5 jobs", "Up to 12 mi"]
}

test "a finger selects by dragging across" {
  tab = open_five_jobs()
  tab.finger_down(plot(:distance), band_x(tab, :distance, 4), 20.0)
  expect scope(tab) == ["All 5 jobs"]
  tab.finger_move(plot(:distance), band_x(tab, :distance, 6), 20.0)
  tab.finger_up()
  expect scope(tab) == ["3 of 5 jobs", "Over 16, up to 28 mi"]
}

test "brushes that leave no jobs say so, and can be dropped" {
  tab = open_five_jobs()
  tab.type("Distance up to", "4")
  tab.type("Job size over", "60")
  expect tab.is_visible("There are no jobs to add up.") and verdict(tab) == []
  tab.click("Drop Up to 4 mi")
  expect scope(tab) == ["3 of 5 jobs", "Over 1, up to 4 h"]
  tab.click("Show all")
  expect scope(tab) == ["All 5 jobs"] and tab.value("Job size over") == "0"
}

test "the size chart reaches a twelve-hour job, and keeps each dot in its band" {
  tab = open_five_jobs()
  set_minutes(tab, "Main St Diner", 1)
  set_minutes(tab, "Loon Lake Marina", 91)
  set_minutes(tab, "St. Anne School", 720)
  expect tab.texts(css("#by-size .marks span"))
    == ["0", "1½", "3", "4½", "6", "7½", "9", "10½", "12"]
  area = tab.bounding_box(plot(:size))
  dots = tab.bounding_boxes(css("#by-size .dot"))
  expect dots.map(dot => ((dot.x + 3.0 - area.x) / area.width * 8.0).ceil())
    == [2.0, 1.0, 1.0, 2.0, 8.0]
  tab.type("Job size over", "630")
  expect scope(tab) == ["1 of 5 jobs", "Over 10½, up to 12 h"]
}

test "when the bands widen, a brush is kept only if it still covers whole ones" {
  tab = open_five_jobs()
  (over, kept) = each(("60", "2 of 5 jobs, Over 1, up to 4 h"), ("30", "All 5 jobs"))
  tab.type("Job size over", over)
  set_minutes(tab, "St. Anne School", 241)
  expect scope(tab).join(", ") == kept
  expect tab.value("Job size up to") == if over == "60" { "240" } else { "480" }
}
