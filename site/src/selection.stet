// What has been brushed or picked, the jobs that it selects, and the day that's open.
import ./books
import ./rules/breakdown
import ./rules/calendar { Day }
import ./rules/names { Name, Site }
import ./rules/trip
import ./rules/filter as filters { Axis, Filter, Measure, Span }

pub var filter = Filter {}

// `anchor` is the band where a drag began, and `before` is the brush that its chart goes back to if
// it's called off.
data Drag { pointer: Int, anchor: Int, has_spread: Bool = false, before: Span? }

// The drags that are under way. With two fingers, each chart can have one.
var drags = Map<Measure, Drag>()

var chosen_day = trip.showcase_day(books.accounts)

// The jobs can move away from the day that was chosen, as when they're replaced in another tab.
pub live day = if books.days.has(@chosen_day) {
  @chosen_day
} else {
  trip.showcase_day(books.accounts)
}

live distances = Measure.distance.axis_for(books.season.jobs)
live sizes = Measure.size.axis_for(books.season.jobs)

pub live accounts = @filter.select(books.accounts)
pub live is_filtered = @filter != Filter {}
pub live scale = breakdown.scale_for(books.accounts, books.prices)

pub fn axis(measure: Measure) -> Axis {
  match measure {
    :distance => @distances
    :size => @sizes
  }
}

pub fn leaves_out(customer: Site) -> Bool {
  not @filter.customers.is_empty() and not @filter.customers.has(customer)
}

pub fn toggle_customer(customer: Site) {
  @filter.customers = filters.toggled(@filter.customers, customer)
}

pub fn toggle_kind(kind: Name) { @filter.kinds = filters.toggled(@filter.kinds, kind) }

pub fn open_day(wanted: Day) { @chosen_day = wanted }

// A brush is kept only in the filter, and in a drag's `before`. Whatever changes one, other than
// the drag itself, changes both here. So a brush that's been let go can't come back.
fn change_brushes(changed: fn(Filter) -> Filter) {
  for measure, edit drag in @drags {
    drag.before = changed(@filter.with_span(measure, drag.before)).span(measure)
  }

  @filter = changed(@filter)
}

// This runs before the page is drawn, wherever the jobs were changed.
task let_go {
  restart on books.season.names, @distances, @sizes

  change_brushes(it => it.among(books.season.names).fitted_to(@distances).fitted_to(@sizes))
}

pub fn brush(measure: Measure, span: Span?) { change_brushes(it => brushed(it, measure, span)) }

pub fn clear() { change_brushes(_ => Filter {}) }

// Every band is no brush at all.
fn brushed(chosen: Filter, measure: Measure, span: Span?) -> Filter {
  chosen.with_span(measure, span).fitted_to(axis(measure))
}

pub fn start_drag(measure: Measure, pointer: Int, band: Int, is_finger: Bool) {
  if @drags.has(measure) { return }
  @drags[measure] = Drag { pointer, anchor: band, before: @filter.span(measure) }

  // A finger may only be scrolling the page, so it selects nothing until it moves across or lifts.
  if not is_finger {
    @filter = brushed(@filter, measure, axis(measure).bands(band, band))
  }
}

pub fn move_drag(measure: Measure, pointer: Int, band: Int) {
  drag = @drags.get(measure) else return
  if pointer != drag.pointer or (band == drag.anchor and not drag.has_spread) { return }
  @filter = brushed(@filter, measure, axis(measure).bands(drag.anchor, band))
  @drags[measure] = Drag { ..drag, has_spread: true }
}

pub fn finish_drag(measure: Measure, pointer: Int) {
  drag = @drags.get(measure) else return
  if pointer != drag.pointer { return }

  // A drag that never spread is a click. That selects its band, or lets it go if it was the brush.
  if not drag.has_spread {
    clicked = axis(measure).bands(drag.anchor, drag.anchor)
    @filter = brushed(@filter, measure, if drag.before == clicked { none } else { clicked })
  }

  _ = @drags.swap_remove(measure)
}

pub fn call_off_drag(measure: Measure) {
  drag = @drags.swap_remove(measure) else return
  @filter = brushed(@filter, measure, drag.before)
}
