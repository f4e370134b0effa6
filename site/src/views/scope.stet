// Says which jobs the verdict is about, and lets each part of the selection be dropped.
import icons { Icon }
import ../books
import ../rules/filter { Measure }
import ../selection
import ../words

pub view Scope() {
  <div class="scope" tabindex="-1">
    <p id="scope" role="status">
      if selection.is_filtered {
        "{selection.accounts.size} of {words.jobs(books.accounts.size)}"
      } else {
        "All {words.jobs(books.accounts.size)}"
      }
    </p>
    for measure in Measure.all {
      span = selection.filter.span(measure)
      if span != measure.whole() {
        <Chip
          label={words.span(measure, span)}
          on.remove={selection.brush(measure, measure.whole())}
        />
      }
    }
    if selection.is_filtered {
      <button class="link" on.click={selection.clear()}>"Show all"</button>
    }
  </div>
}

view Chip(label: Str, on.remove) {
  <button class="plain pill" aria-label="Drop {label}" on.click={on.remove()}>
    {label}<Icon name={icons.x}/>
  </button>
}
