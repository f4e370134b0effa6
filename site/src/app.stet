// A mobile welder's dashboard, which shows what each job paid for the hours that it really took.
import widgets/dialog
import widgets/toasts
import widgets/tooltips
import ./books
import ./editor
import ./files
import ./selection
import ./views/brush_chart { BrushChart }
import ./views/customers { Customers }
import ./views/day { DayPanel }
import ./views/file_help { FileHelp }
import ./views/job_form { JobForm }
import ./views/jobs_table { JobsTable }
import ./views/kinds { Kinds }
import ./views/phone_bar { PhoneBar }
import ./views/refusal { RefusedFile }
import ./views/scope { Scope }
import ./views/toolbar { Toolbar }
import ./views/verdict { Verdict }

view Page() {
  <div class="dashboard">
    <header class="dark">
      <hgroup>
        <h1>"What Each Job " <em>"Really"</em> " Paid"</h1>
        <p>
          if books.season.is_made_up {
            "A mobile welder bills for time at the torch. Here are eight made-up weeks with the driving counted too."
          } else {
            "A mobile welder's jobs, with the driving, the supply runs and the return visits counted too."
          }
        </p>
      </hgroup>
      <Scope/>
      <Verdict accounts={selection.accounts}/>
    </header>
    <main>
      if books.is_season_unreadable { <Unreadable what="jobs"/> }
      if books.are_prices_unreadable { <Unreadable what="prices"/> }
      <Toolbar/>
      if files.refused is some(refused) { <RefusedFile refused={refused}/> }
      <FileHelp/>
      <BrushChart measure={:distance} title="Distance" unit="Miles from the shop"/>
      <BrushChart measure={:size} title="Job size" unit="Hours at the torch"/>
      <Customers/>
      <Kinds/>
      <DayPanel/>
      <JobsTable/>
      <p class="small-print whole-row">
        if books.season.is_made_up { "Everyone here is made up. " }
        "He drives the shortest round trip each day, at 30 miles an hour. Materials are passed on at cost, so they're left out. Hourly rates are rounded down, and callout fees up. Both are worked out from exact shares. Times are shown to the nearest minute, and bills and truck costs to the nearest cent, with a half going up. Where those don't make their total, the difference is shown as rounding, and is charged to no job."
      </p>
    </main>
    <PhoneBar/>
    if editor.opened is some(entries) { <JobForm first={entries}/> }
    <dialog.ConfirmDialog/>
    <toasts.ToastList/>
    <tooltips.Tooltips/>
  </div>
}

view Unreadable(what: Str) {
  <p class="alert warning whole-row" role="alert">
    "The {what} that were saved in this browser couldn't be read, so these are sample ones. Changing any will replace what was saved."
  </p>
}
