// Says which jobs the verdict is about, and lets each part of the selection be dropped.
import icons { Icon }
import ../books
import ../rules/filter { Measure }
import ../selection
import ../words

pub view Scope() {
  <div class="scope" tabindex="-1">
    <p id="scope" role="status">
      if selection.is_filtered {
        "{selection.accounts.size.with_commas()} of {words.jobs(books.accounts.size)}"
      } else {
        "All {words.jobs(books.accounts.size)}"
      }
    </p>
    if selection.is_filtered {
      <button class="link" on.click={selection.clear()}>"Show all"</button>
    }
    <div class="pills">
      for measure in Measure.all {
        if selection.filter.span(measure) is some(span) {
          <Chip label={words.span(measure, span)} on.remove={selection.brush(measure, none)}/>
        }
      }
      for customer in selection.filter.customers key customer.name {
        <Chip label={customer.name} on.remove={selection.toggle_customer(customer)}/>
      }
      for kind in selection.filter.kinds {
        <Chip label={kind} on.remove={selection.toggle_kind(kind)}/>
      }
      if not selection.is_filtered {
        <small>"Drag a chart, or pick a customer, to narrow it."</small>
      }
    </div>
  </div>
}

view Chip(label: Str, on.remove) {
  <button class="plain pill" aria-label="Drop {label}" on.click={on.remove()}>
    <span>{label}</span><Icon name={icons.x}/>
  </button>
}
