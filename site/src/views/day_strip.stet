// The season's days, each as a bar of how it was spent. Choosing one opens it.
import ../books
import ../rules/season { Day, day_count, days_per_week, week_count }
import ../rules/trip { Charge }
import ../selection
import ../words
import ./time_use { TimeUse }

pub view DayStrip() {
  live days = List.filled_by(day_count, day => trip.charges_on(books.accounts, day))
  live longest =
    @days.map(charges => charges.sum(it => it.ticks + it.stop.minutes * 60)).max() else 0

  <div class="strip" role="radiogroup" aria-label="Day">
    for week in 0..week_count {
      monday = week * days_per_week
      <div class="week">
        for day in monday..monday + days_per_week {
          <DayBar day={day} charges={@days[day]} longest={max(@longest, 1)}/>
        }
        <small>{words.date(monday)}</small>
      </div>
    }
  </div>
}

view DayBar(day: Day, charges: List<Charge>, longest: Int) {
  <label
    class="day"
    data-tip={words.weekday_and_date(day)}
    class.left-out={not charges.any(it => selection.filter.admits(it.job))}
  >
    <input
      type="radio"
      name="day"
      aria-label={words.weekday_and_date(day)}
      checked={selection.day == day}
      on.change={selection.open_day(day)}
    />
    for use in TimeUse.all {
      seconds = charges.sum(charge => use.seconds_at(charge))
      <span class={use.tone} style.height="{F64(seconds) * 100.0 / F64(longest)}%"></span>
    }
  </label>
}
