// What becomes of brushes and picks when the jobs change, or a drag is called off.
import json
import random
import test_tabs { BrowserTab, css, open_tab }
import ./rules/season { Season }
import ./rules/sheet
import ./rules/spreadsheets { file_of, four_rows }
import ./tabs {
  band_x, click_band, drag_bands, load, one_of, open_four_jobs, open_rows, open_with, plot,
  point_at_band, press_band, scope, set_minutes, verdict,
}
import ./words

with test_tabs

fn summary(tab: BrowserTab) -> Text { (scope(tab) + verdict(tab)).join(" | ") }

fn title(chart: Measure) -> Str {
  if chart == :distance { "Distance" } else { "Job size" }
}

// The ways to use a chart, and end with every band selected.
type Gesture = click_twice | scroll | escape | drag_across | slide_back

fn Gesture.make(self, tab: BrowserTab, chart: Measure) {
  match self {
    :click_twice => for _ in 0..2 { click_band(tab, chart, 1) }
    :scroll => {
      tab.finger_down(plot(chart), band_x(tab, chart, 1), 150.0)
      tab.finger_move(plot(chart), band_x(tab, chart, 1), 20.0)
      tab.finger_up()
    }
    :escape => {
      press_band(tab, chart, 1)
      point_at_band(tab, chart, 3)
      tab.press("escape")
      tab.pointer_up()
    }
    :drag_across => drag_bands(tab, chart, 0, chart.band_count - 1)
    :slide_back => for key in ["left", "right"] { tab.press_in("{title(chart)} up to", key) }
  }
}

test "with every band of Job size selected, a longer job is taken in" {
  tab = open_four_jobs()
  each(Gesture.all).make(tab, :size)
  set_minutes(tab, "Dunn Quarry", 300)
  expect summary(tab) == "All 4 jobs | $76.46 | None needed"
}

test "with every band of Distance selected, a farther job is taken in" {
  // The bands go from 4 miles to 7, so the chart's old end is still the edge of one.
  tab = open_rows(four_rows[..2])
  each(Gesture.all).make(tab, :distance)
  other = open_tab("/")
  load(other, file_of(four_rows[..2] + ["2026-06-09,Far Farm,30,19,Gates,60,,,,,,,"]))
  other.click("Replace")
  expect scope(tab) == ["All 3 jobs"]
}

test "a brush that comes to cover the whole chart doesn't leave out a later job" {
  tab = open_four_jobs()
  set_minutes(tab, "Dunn Quarry", 300)
  drag_bands(tab, :size, 0, 3)
  expect scope(tab) == ["3 of 4 jobs", "Up to 4 h"]
  tab.click("Mon, Jun 8")
  tab.click(css(".shares button", text: "Dunn Quarry"))
  tab.type("Minutes at the torch", "90")
  tab.click("Save")
  expect summary(tab) == "All 4 jobs | $56.54 | $26"
  set_minutes(tab, "Dunn Quarry", 300)
  expect summary(tab) == "All 4 jobs | $76.46 | None needed"
}

test "a brush that was let go stays gone through a later change, or an Undo" {
  tab = open_four_jobs()
  click_band(tab, :size, 1)
  expect summary(tab) == "3 of 4 jobs | Over ½, up to 1 h | $53.04 | $30"
  set_minutes(tab, "Cole Dairy", 300)
  expect summary(tab) == "All 4 jobs | $78.92 | None needed"
  if each(true, false) {
    set_minutes(tab, "Cole Dairy", 200)
    expect summary(tab) == "All 4 jobs | $72.17 | None needed"
  } else {
    tab.click("Undo")
    expect summary(tab) == "All 4 jobs | $56.54 | $26"
  }
}

test "a brush that still covers whole bands stays" {
  tab = open_four_jobs()
  drag_bands(tab, :size, 0, 1)
  set_minutes(tab, "Cole Dairy", 300)
  expect summary(tab) == "2 of 4 jobs | Up to 1 h | $46.46 | $47"
}

test "a pick that was let go stays gone when its name comes back, even in a hidden tab" {
  tab = open_tab("/")
  tab.click(css(each(".rank[data-customer='Hollis Dairy']", ".tile[data-kind='Stainless']")))
  is_hidden = each(false, true)
  if is_hidden { tab.hide() }
  other = open_four_jobs()
  if not is_hidden { expect scope(tab) == ["All 4 jobs"] }
  other.click("Make up new weeks")
  other.click("Replace")
  tab.show()
  expect scope(tab) == scope(other) and scope(tab).size == 1
}

test "calling a drag off doesn't bring back a brush that was let go during it" {
  tab = open_four_jobs()
  other = open_tab("/")
  click_band(tab, :size, 1)
  press_band(tab, :size, 2)
  if each(true, false) {
    set_minutes(other, "Cole Dairy", 300)
    other.click("Undo")
  } else {
    tab.press_in("Show all", "enter")
  }

  tab.fire_event(plot(:size), "pointercancel")
  expect summary(tab) == "All 4 jobs | $56.54 | $26"
}

test "Escape brings back the brush that a drag replaced, and a click on it still lets it go" {
  tab = open_four_jobs()
  drag_bands(tab, :distance, 0, 3)
  click_band(tab, :size, 1)
  both = "3 of 4 jobs | Up to 20 mi | Over ½, up to 1 h | $53.04 | $30"
  expect summary(tab) == both
  press_band(tab, :size, 2)
  point_at_band(tab, :size, 3)
  expect scope(tab)[0] == "0 of 4 jobs"
  tab.press("escape")
  tab.pointer_up()
  expect summary(tab) == both
  click_band(tab, :size, 1)
  expect scope(tab) == ["3 of 4 jobs", "Up to 20 mi"]
}

test "calling a drag off keeps what he chose from the keyboard during it" {
  tab = open_four_jobs()
  click_band(tab, :size, 1)
  press_band(tab, :size, 2)
  (control, key, kept) = each(
    (Text("Job size up to"), "right", "1 of 4 jobs, Over 1, up to 2 h"),
    (Text("Drop Over 1, up to 1½ h"), "enter", "All 4 jobs"),
    (Text("Distance up to"), "left", "3 of 4 jobs, Up to 30 mi, Over ½, up to 1 h"),
    (css(".tile[data-kind='Gates']"), "enter", "2 of 4 jobs, Over ½, up to 1 h, Gates"),
  )
  tab.press_in(control, key)
  tab.fire_event(plot(:size), "pointercancel")
  expect scope(tab).join(", ") == kept
}

test "a finger and the mouse can each drag a chart, and one drag is called off alone" {
  tab = open_four_jobs()
  click_band(tab, :size, 1)
  press_band(tab, :size, 2)
  tab.finger_down(plot(:distance), band_x(tab, :distance, 0), 20.0)
  tab.finger_move(plot(:distance), band_x(tab, :distance, 2), 20.0)
  expect scope(tab) == ["0 of 4 jobs", "Up to 15 mi", "Over 1, up to 1½ h"]
  tab.fire_event(plot(:size), "pointercancel")
  tab.finger_move(plot(:distance), band_x(tab, :distance, 3), 20.0)
  tab.finger_up()
  expect scope(tab) == ["3 of 4 jobs", "Up to 20 mi", "Over ½, up to 1 h"]
}

// Each length of Cole Dairy's job gives Job size other bands, and each outlier gives Distance other
// bands. An outlier is a customer and a kind of work that come and go.
table Length | minutes: Int | band_width: Int {
  short      | 50           | 30
  long       | 300          | 60
  longest    | 720          | 90
}

table Outlier | row: Str | band_width: Int {
  nobody      | ""       | 4
  farm        | "2026-06-10,Far Farm,30,19,Fences,100,,,,,,," | 7
  camp        | "2026-06-10,Lake Camp,30,26,Docks,200,,,,,,," | 8
}

// What he has chosen and hasn't been let go, kept by the words of README.md.
data Model {
  length: Length = :short,
  outlier: Outlier = :nobody,
  brushes: Map<Measure, Span> = Map(),
  customers: List<Text> = [],
  kinds: List<Text> = [],
}

fn Model.season(self) -> Season {
  dairy = "2026-06-08,Cole Dairy,12,5,Augers,{@length.minutes},,,,,,,"
  sheet.load(file_of([four_rows[0], dairy, four_rows[3], @outlier.row]))
}

fn Model.width(self, chart: Measure) -> Int {
  if chart == :size { @length.band_width } else { @outlier.band_width }
}

fn Model.bands(self, chart: Measure, from: Int, to: Int) -> Span {
  Span { low: min(from, to) * @width(chart), high: (max(from, to) + 1) * @width(chart) }
}

fn Model.let_go(edit self) {
  for chart in Measure.all {
    span = @brushes.get(chart) else continue
    edges = List.filled_by(chart.band_count + 1, edge => edge * @width(chart))
    is_every_band = span == @bands(chart, 0, chart.band_count - 1)
    if is_every_band or not edges.has(span.low) or not edges.has(span.high) {
      _ = @brushes.swap_remove(chart)
    }
  }

  jobs = @season().jobs
  @customers.retain(name => jobs.any(job => job.customer.name == name))
  @kinds.retain(name => jobs.any(job => job.kind == name))
}

fn Model.scope(self) -> List<Text> {
  jobs = @season().jobs
  pills = Measure.all.filter_map(chart => words.span(chart, try @brushes.get(chart)))
    + @customers
    + @kinds
  if pills.is_empty() { return ["All {jobs.size} jobs"] }
  selected = jobs.count(job => {
    @brushes.all((chart, span) => span.low < max(chart.of_job(job), 1) <= span.high)
      and (@customers.is_empty() or @customers.has(job.customer.name))
      and (@kinds.is_empty() or @kinds.has(job.kind))
  })

  ["{selected} of {jobs.size} jobs"] + pills
}

fn toggle(edit picks: List<Text>, name: Str) {
  if picks.has(name) { picks.retain(it => it != name) } else { picks.push(name) }
}

fn Model.follow(edit self, tab: BrowserTab, length: Length, outlier: Outlier) {
  @length = length
  @outlier = outlier
  @let_go()
  tab.store(:local, "season", json.encode(@season()))
}

type Step =
  | drag
  | select_every_band
  | pick_customer
  | pick_kind
  | show_all
  | change
  | change_and_undo
  | change_elsewhere
  | change_during_drag

fn Model.take_step(edit self, tab: BrowserTab, step: Step, edit rng: random.Rng) {
  chart = one_of(edit rng, Measure.all)
  (from, to) = (rng.below(chart.band_count), rng.below(chart.band_count))
  (length, outlier) = (one_of(edit rng, Length.all), one_of(edit rng, Outlier.all))
  (length_before, outlier_before) = (@length, @outlier)
  last_job = @season().jobs.last() else panic("there are jobs")
  match step {
    :drag => {
      drag_bands(tab, chart, from, to)
      span = @bands(chart, from, to)
      was_selected = @brushes.swap_remove(chart) == span
      if from != to or not was_selected { @brushes[chart] = span }
    }
    :select_every_band => {
      if @brushes.swap_remove(chart) is some(span) { tab.click("Drop {words.span(chart, span)}") }
      one_of(edit rng, Gesture.all).make(tab, chart)
    }
    :pick_customer => {
      tab.click(css(".rank[data-customer='{last_job.customer.name}']"))
      toggle(edit @customers, last_job.customer.name)
    }
    :pick_kind => {
      tab.click(css(".tile[data-kind='{last_job.kind}']"))
      toggle(edit @kinds, last_job.kind)
    }
    :show_all => {
      if tab.is_visible("Show all") { tab.click("Show all") }
      self = Model { length: @length, outlier: @outlier }
    }
    :change | :change_and_undo => {
      tab.click("Mon, Jun 8")
      tab.click(css(".shares button", text: "Cole Dairy"))
      tab.type("Minutes at the torch", "{length.minutes}")
      tab.click("Save")
      @length = length
      if step == :change_and_undo {
        @let_go()
        tab.click("Undo")
        @length = length_before
      }
    }
    :change_elsewhere => @follow(tab, length, outlier)
    :change_during_drag => {
      press_band(tab, chart, from)
      @follow(tab, length, outlier)
      @follow(tab, length_before, outlier_before)
      tab.press("escape")
      tab.pointer_up()
    }
  }

  @let_go()
}

// Each run takes seconds in Chromium, so there are a few long ones.
test "no job is left out but by a brush or a pick that he made, and that hasn't been let go" {
  set_time_limit(120s)
  var rng = random.new(each(0..4)), model = Model {}
  tab = open_with(model.season())
  for _ in 0..80 {
    model.take_step(tab, one_of(edit rng, Step.all), edit rng)
    expect scope(tab) == model.scope()
  }
}
