// The form for adding or changing a job, which says what the job would pay before it's saved.
import widgets/dialog
import ../books
import ../editor
import ../rules/draft as drafts { Draft, Forecast, Problem }
import ../rules/entries as typed { Entries, Mistake }
import ../rules/season { Job }
import ../words

pub view JobLink(job: Job, children: view(), ...button) {
  <button class="link job-link" data-tip="Change this job" on.click={editor.open(job)} ...>
    children()
  </button>
}

type Reading = mistyped(Mistake) | complete(Draft, Forecast)

fn read_form(entries: Entries) -> Reading {
  draft = entries.read() catch mistake { return :mistyped(mistake) }
  :complete(draft, draft.forecast(books.season, books.prices))
}

pub view JobForm(first: Entries) {
  var entries = first
  live reading = read_form(@entries)

  // A stray click outside an AlertDialog doesn't throw the form away.
  <dialog.AlertDialog role="dialog" aria-labelledby="job-heading" on.close={editor.close()}>
    <form on.submit={if @reading is :complete(draft, _) { editor.save(draft) }}>
      <h2 id="job-heading">
        if @entries.original is none { "Try a job" } else { "Change this job" }
      </h2>
      <Fields entries={edit @entries}/>
      <Outlook reading={@reading}/>
      <footer>
        if @entries.original is some(job)
            and @reading is not :complete(_, :refused(:changed_elsewhere)) {
          <button type="button" class="ghost danger remove" on.click={editor.remove(job)}>
            "Remove"
          </button>
        }
        <button type="button" on.click={editor.close()}>"Cancel"</button>
        <button class="primary" disabled={@reading is not :complete(_, :pays(_, _))}>"Save"</button>
      </footer>
    </form>
  </dialog.AlertDialog>
}

view Fields(edit entries: Entries) {
  live names = books.season.names

  fn pick_customer(name: Str) {
    @entries.customer = @names.customers.first_where(it => it.name == name) else return
  }

  fn pick_supplier(name: Str) {
    supplier = @names.suppliers.first_where(it => it.name == name)
    @entries.pick_supplier(supplier, books.season.jobs)
  }

  <div class="fields">
    <label>
      "Customer"
      <select value="{@entries.customer.name}" on.change={pick_customer(value)}>
        for customer in @names.customers key customer.name {
          <option value={customer.name}>"{customer.name}, {customer.miles_out()} mi"</option>
        }
      </select>
    </label>
    <label>
      "Kind of work"
      <select value={edit @entries.kind}>
        for kind in @names.kinds { <option value={kind}>{kind}</option> }
      </select>
    </label>
    <label>"Done on" <input type="date" value={edit @entries.date}/></label>
    <label>"Minutes at the torch" <input inputmode="numeric" value={edit @entries.minutes}/></label>
    <label class="whole-row">
      "Billed, without materials"
      <input inputmode="decimal" placeholder="Blank for the torch rate" value={edit @entries.bill}/>
    </label>
    <label>
      "Supplies the weekday before"
      <select value={@entries.supplier?.name else ""} on.change={pick_supplier(value)}>
        <option value="">"None"</option>
        for supplier in @names.suppliers key supplier.name {
          <option value={supplier.name}>{supplier.name}</option>
        }
      </select>
    </label>
    <label>
      "Minutes at the counter"
      <input
        inputmode="numeric"
        disabled={@entries.supplier is none}
        value={@entries.supplier_minutes}
        on.input={@entries.type_supplier_minutes(value)}
      />
    </label>
    <label>
      "Unpaid return visit"
      <input type="date" value={edit @entries.return_date}/>
    </label>
    <label>
      "Minutes on the return"
      <input
        inputmode="numeric"
        disabled={@entries.return_date.is_empty()}
        value={edit @entries.return_minutes}
      />
    </label>
  </div>
}

view Outlook(reading: Reading) {
  <p id="forecast" role="status">
    match reading {
      :complete(_, :pays(hourly, fee)) => {
        "It really pays "
        <strong class={books.tone(hourly)}>{words.cents(hourly)}</strong>
        " an hour"
        if fee == 0 {
          ", which meets the target."
        } else {
          ", and needs a {words.dollars(fee)} callout."
        }
      }
      :complete(_, :refused(problem)) => <span class="danger">{explain(problem)}</span>
      :mistyped(mistake) => <span class="danger">{advice_for(mistake)}</span>
    }
  </p>
}

fn explain(problem: Problem) -> Text {
  match problem {
    :changed_elsewhere => "This job has been changed or removed since you opened it."
    :no_day_for_supplies => "The calendar has no earlier day on which to fetch supplies."
    :return_too_soon => "A return visit has to be on a later day than the job."
    :clashes(clash) => words.clash(clash, books.spans_years)
  }
}

fn advice_for(mistake: Mistake) -> Text {
  in_range = "as a whole number from {words.minutes_range}."
  match mistake {
    :date => "Enter the date on which the job was done."
    :minutes => "Enter the minutes at the torch, {in_range}"
    :bill => "Enter a bill from $0 to {words.largest_bill}, or leave it blank for the torch rate."
    :supplier_minutes => "Enter the minutes at the counter, {in_range}"
    :return_date => "Enter the date of the return visit, or leave it blank."
    :return_minutes => "Enter the minutes on the return, {in_range}"
  }
}
