// Hourly earnings against distance or job size. Dragging across the chart selects some of its
// bands.
import widgets/range_slider { Range }
import ../books
import ../rules/breakdown { Band }
import ../rules/earnings
import ../rules/filter { Axis, Measure, Span }
import ../rules/ledger { Account }
import ../selection
import ../words
import ./panel { Panel }

pub view BrushChart(measure: Measure, title: Str, unit: Str) {
  live axis = selection.axis(measure)
  live span = selection.filter.span(measure) else @axis.whole()
  live bands = breakdown.bands(books.accounts, selection.filter, @axis, books.prices)
  live charted = breakdown.charted(books.accounts, selection.filter, measure)

  fn band_under(pointer: PointerEvent) -> Int {
    position = pointer.x / pointer.width * F64(measure.band_count)
    position.floor().to_int_clamped(0, measure.band_count - 1)
  }

  fn press(pointer: PointerEvent) {
    if pointer.button != 0 { return }
    selection.start_drag(measure, pointer.id, band_under(pointer), pointer.touch)
  }

  <Panel
    title={title}
    hint="Real hourly pay, with a dot for each job. Drag to select."
    id="by-{measure.name}"
  >
    <div class="chart">
      <div
        class="plot"
        class.crowded={books.accounts.size > 200}
        tabindex="-1"
        on.pointerdown={press(event)}
        on.pointermove={selection.move_drag(measure, event.id, band_under(event))}
        on.pointerup={selection.finish_drag(measure, event.id)}
        on.pointercancel={selection.call_off_drag(measure)}
        on.keydown.escape={selection.call_off_drag(measure)}
      >
        for i, band in @bands key i {
          <Column
            measure={measure}
            band={band}
            is_brushed={band.is_selected and @span != @axis.whole()}
          />
        }
        <Guides/>
        for account in @charted key account.job.id {
          <Dot
            axis={@axis}
            account={account}
            is_selected={@span.holds(measure.of_job(account.job))}
          />
        }
      </div>
      <div class="marks" aria-hidden="true">
        for edge in 0..=measure.band_count {
          <span>{words.mark(measure, edge * @axis.band_width)}</span>
        }
      </div>
    </div>
    <SpanSlider axis={@axis} span={@span} title={title} key={@axis.band_width}/>
    <p class="unit">{unit}</p>
  </Panel>
}

view Column(measure: Measure, band: Band, is_brushed: Bool) {
  <div class="column" class.brushed={is_brushed} class.left-out={not band.is_selected}>
    <span class="sr-only">"{words.span(measure, band.span)}: "</span>
    if band.summary.hourly is some(cents) {
      (bottom, height) = selection.scale.bar(0, cents)
      tone = books.tone(cents)
      <span class="figure {tone}">{words.whole_dollars(cents)}</span>
      <span class="bar {tone}" style.bottom="{bottom}%" style.height="{height}%"></span>
    } else {
      <span class="figure">"–"</span>
    }
  </div>
}

view Guides() {
  // The chart's floor is $0, unless some job loses money.
  if selection.scale.low < 0 { <Guide cents={0} label="$0" class="zero"/> }
  <Guide cents={books.prices.target * 100} label="Target" class="target"/>
}

// Near the top, a label hangs under its line, to keep clear of the figures.
view Guide(cents: Int, label: Str, ...div) {
  height = selection.scale.percent(cents)

  <div class="guide" class.high={height > 85.0} style.bottom="{height}%" ...>
    <span>{label}</span>
  </div>
}

view Dot(axis: Axis, account: Account, is_selected: Bool) {
  job = account.job
  cents = earnings.job_hourly_cents(account, books.prices)

  // Jobs of one distance or size are spread out a little, so that they don't hide each other, but
  // never out of their band.
  value = max(axis.measure.of_job(job), 1)
  room = min(if axis.measure == :distance { 1 } else { 15 }, (value - 1) % axis.band_width + 1)
  spread = 0.2 + 0.06 * F64(job.id.floor_mod(11) * 7 % 11)
  left = (F64(value) - F64(room) * spread) * 100.0 / F64(axis.whole().high)

  <span
    class="dot {books.tone(cents)}"
    class.left-out={not is_selected}
    data-tip="{job.customer.name}, {books.date(job.day)}: {words.cents(cents)} an hour"
    style.left="{left}%"
    style.bottom="{selection.scale.percent(cents)}%"
  ></span>
}

// The same selection as the chart's, for the keyboard and for fine changes.
view SpanSlider(axis: Axis, span: Span, title: Str) {
  var range = Range { low: span.low, high: span.high }

  task follow_the_chart {
    restart on span

    @range = Range { low: span.low, high: span.high }
  }

  <range_slider.Slider
    aria-label={title}
    low_label="{title} over"
    high_label="{title} up to"
    max={axis.whole().high}
    step={axis.band_width}
    value={edit @range}
    on.input={selection.brush(axis.measure, Span { low: @range.low, high: @range.high })}
  />
}
