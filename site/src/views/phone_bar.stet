// On a narrow screen the verdict scrolls away, so this keeps its two figures in sight.
import ../books
import ../rules/earnings
import ../selection
import ../words

pub view PhoneBar() {
  live hourly = earnings.hourly_cents(selection.accounts, books.prices)
  live fee = earnings.callout_fee(selection.accounts, books.prices)

  <aside class="phone-bar dark" aria-label="The selection in brief">
    <p>
      <strong>"{selection.accounts.size.with_commas()}"</strong>
      " of {words.jobs(books.accounts.size)}"
    </p>
    if @hourly is some(cents) and @fee is some(dollars) {
      <p><strong class={books.tone(cents)}>{words.cents(cents)}</strong> " an hour"</p>
      <p><strong class="torch">{words.dollars(dollars)}</strong> " callout"</p>
    }
    <button class="small" disabled={not selection.is_filtered} on.click={selection.clear()}>
      "Clear"
    </button>
  </aside>
}
