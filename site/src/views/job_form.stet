// The form for adding or changing a job, which says what the job would pay before it's saved.
import widgets/dialog
import ../books
import ../editor
import ../rules/county { Customer, Supplier }
import ../rules/draft as drafts { Draft, Forecast, Problem }
import ../rules/season { Job, Kind, day_count, max_minutes }
import ../rules/shares { max_stops }
import ../words

pub view JobLink(job: Job, children: view(), ...button) {
  <button class="link job-link" data-tip="Change this job" on.click={editor.open(job)} ...>
    children()
  </button>
}

pub view JobForm(first: Draft) {
  var draft = first
  live forecast = @draft.forecast(books.season, books.prices)

  // A stray click outside an AlertDialog doesn't throw the form away.
  <dialog.AlertDialog role="dialog" aria-labelledby="job-heading" on.close={editor.close()}>
    <form on.submit={editor.save(@draft)}>
      <h2 id="job-heading">
        if first.original is none { "Try a job" } else { "Change this job" }
      </h2>
      <Fields draft={edit @draft}/>
      <Outlook forecast={@forecast}/>
      <footer>
        if first.original is some(job) and @forecast is not :refused(:changed_elsewhere) {
          <button type="button" class="ghost danger remove" on.click={editor.remove(job)}>
            "Remove"
          </button>
        }
        <button type="button" on.click={editor.close()}>"Cancel"</button>
        <button class="primary" disabled={@forecast is :refused(_)}>"Save"</button>
      </footer>
    </form>
  </dialog.AlertDialog>
}

view Fields(edit draft: Draft) {
  <div class="fields">
    <label>
      "Customer"
      <select value={edit @draft.customer}>
        for customer in Customer.all {
          <option value={customer.name}>"{customer.label}, {customer.miles_out()} mi"</option>
        }
      </select>
    </label>
    <label>
      "Kind of work"
      <select value={edit @draft.kind}>
        for kind in Kind.all { <option value={kind.name}>{kind.label}</option> }
      </select>
    </label>
    <label>"Done on" <select value={edit @draft.day}><DayOptions/></select></label>
    <label>"Time at the torch" <select value={edit @draft.minutes}><MinuteOptions/></select></label>
    <label class="whole-row">
      "Supplies fetched the day before"
      <select value={edit @draft.supplier}>
        <option value="">"None"</option>
        for supplier in Supplier.all {
          <option value={supplier.name}>
            "{supplier.label}, {supplier.counter_minutes} min at the counter"
          </option>
        }
      </select>
    </label>
    <label>
      "Unpaid return visit"
      <select value={edit @draft.return_day}><option value="">"None"</option><DayOptions/></select>
    </label>
    <label>
      "Time on the return"
      <select disabled={@draft.return_day is none} value={edit @draft.return_minutes}>
        <MinuteOptions/>
      </select>
    </label>
  </div>
}

view DayOptions() {
  for day in 0..day_count {
    <option value="{day}">{words.weekday_and_date(day)}</option>
  }
}

view MinuteOptions() {
  for minutes in 15..=max_minutes by 15 {
    <option value="{minutes}">{words.time(minutes * 60)}</option>
  }
}

view Outlook(forecast: Forecast) {
  <p id="forecast" role="status">
    match forecast {
      :pays(hourly, fee) => {
        "It really pays "
        <strong class={books.tone(hourly)}>{words.cents(hourly)}</strong>
        " an hour"
        if fee == 0 {
          ", which meets the target."
        } else {
          ", and needs a {words.dollars(fee)} callout."
        }
      }
      :refused(problem) => <span class="danger">{explain(problem)}</span>
    }
  </p>
}

fn explain(problem: Problem) -> Text {
  match problem {
    :changed_elsewhere => "This job has been changed or removed since you opened it."
    :no_day_for_supplies => "The season has no earlier day on which to fetch supplies."
    :return_too_soon => "A return visit has to be on a later day than the job."
    :day_is_full(day) =>
      "{words.date(day)} already has {max_stops} stops, which is all that a day holds."
  }
}
