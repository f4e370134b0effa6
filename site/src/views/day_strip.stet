// Eight weeks of days, each as a bar of how it was spent. Choosing one opens it.
import ../books
import ../rules/calendar { Day }
import ../rules/trip { Charge }
import ../rules/weeks { days_per_page }
import ../selection
import ../words
import ./time_use { TimeUse }

pub view DayStrip() {
  live pages = weeks.runs_of(days_per_page, books.days)
  live page = @pages.find_where(days => days.has(selection.day)) else panic("the day can be opened")
  live charges = Map.of(@pages[@page], day => (day, trip.charges_on(books.accounts, day)))
  live longest =
    @charges.map((_, stops) => stops.sum(it => it.ticks + it.stop.minutes * 60)).max() else 0

  if @pages.size > 1 {
    <label class="pages">
      "Weeks"
      <select value={@page} on.change={selection.open_day(@pages[value][0])}>
        for index, days in @pages key index {
          <option value="{index}">
            "{books.date(days[0])} to {books.date(days[days.size - 1])}"
          </option>
        }
      </select>
    </label>
  }
  <div class="strip" role="radiogroup" aria-label="Day">
    for week in weeks.runs_of(7, @pages[@page]) key week[0] {
      <div class="week">
        <div class="days">
          for day in week {
            <DayBar day={day} charges={@charges[day]} longest={max(@longest, 1)}/>
          }
        </div>
        <small>{words.date(week[0], false)}</small>
      </div>
    }
  </div>
}

view DayBar(day: Day, charges: List<Charge>, longest: Int) {
  <label
    class="day"
    data-tip={books.weekday_and_date(day)}
    class.left-out={not charges.any(it => selection.filter.admits(it.job))}
  >
    <input
      type="radio"
      name="day"
      aria-label={books.weekday_and_date(day)}
      checked={selection.day == day}
      on.change={selection.open_day(day)}
    />
    for use in TimeUse.all {
      seconds = charges.sum(charge => use.seconds_at(charge))
      <span class={use.tone} style.height="{F64(seconds) * 100.0 / F64(longest)}%"></span>
    }
  </label>
}
