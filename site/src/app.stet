// A mobile welder's dashboard, which shows what each job paid for the hours that it really took.
import ./books
import ./views/toolbar { Toolbar }
import ./views/verdict { Verdict }

view Page() {
  <div class="dashboard">
    <header class="dark">
      <hgroup>
        <h1>"What Each Job " <em>"Really"</em> " Paid"</h1>
        <p>
          "A mobile welder bills for time at the torch. Here are eight made-up weeks with the driving counted too."
        </p>
      </hgroup>
      <Verdict accounts={books.accounts}/>
    </header>
    <main>
      <Toolbar/>
    </main>
  </div>
}
