// A mobile welder's dashboard, which shows what each job paid for the hours that it really took.
import widgets/toasts
import ./editor
import ./selection
import ./views/brush_chart { BrushChart }
import ./views/customers { Customers }
import ./views/day { DayPanel }
import ./views/job_form { JobForm }
import ./views/jobs_table { JobsTable }
import ./views/kinds { Kinds }
import ./views/phone_bar { PhoneBar }
import ./views/scope { Scope }
import ./views/toolbar { Toolbar }
import ./views/verdict { Verdict }

view Page() {
  <div class="dashboard">
    <header class="dark">
      <hgroup>
        <h1>"What Each Job " <em>"Really"</em> " Paid"</h1>
        <p>
          "A mobile welder bills for time at the torch. Here are eight made-up weeks with the driving counted too."
        </p>
      </hgroup>
      <Scope/>
      <Verdict accounts={selection.accounts}/>
    </header>
    <main>
      <Toolbar/>
      <BrushChart measure={:distance} title="Distance" unit="Miles from the shop"/>
      <BrushChart measure={:size} title="Job size" unit="Hours at the torch"/>
      <Customers/>
      <Kinds/>
      <DayPanel/>
      <JobsTable/>
    </main>
    <PhoneBar/>
    if editor.opened is some(draft) { <JobForm first={draft}/> }
    <toasts.ToastList/>
  </div>
}
