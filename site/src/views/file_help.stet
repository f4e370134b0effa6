// Explains the columns of a file of jobs.
pub view FileHelp() {
  <details class="whole-row" id="file-help">
    <summary>"What goes in a file of jobs"</summary>
    <p>
      "Save your spreadsheet as CSV. Its first row names all of these columns, in any order. Other columns and blank rows are ignored. For an example, press Save jobs."
    </p>
    <dl>
      <Entry columns="date">
        "Like 2026-06-08, or 6/8/2026, where the month comes first and the year has four digits. Weekends are included. A day holds five stops, and no two stops may be over 400 days apart."
      </Entry>
      <Entry columns="customer, kind">
        "Your own names, of up to 40 characters, for up to 60 customers and 12 kinds of work. Names that differ only in case or outer spaces are one."
      </Entry>
      <Entry columns="east, north">
        "The customer's one address, in whole miles from the shop, from -30 to 30. The shop is 0,0."
      </Entry>
      <Entry columns="minutes">"The time at the torch, as a whole number from 1 to 720."</Entry>
      <Entry columns="billed">
        "What you charged, without materials, from 0 to $99,999.99. Blank means your torch rate."
      </Entry>
      <Entry columns="supplier, supplier_east, supplier_north, supplier_minutes">
        "One of up to 12 suppliers, its one address, and 1 to 720 minutes at the counter for this job. Fill in all four or none. Supplies are fetched on the last weekday before the job."
      </Entry>
      <Entry columns="return_date, return_minutes">
        "An unpaid return visit on a later day, of 1 to 720 minutes. Its date can be in either form. Fill in both or neither."
      </Entry>
    </dl>
  </details>
}

view Entry(columns: Str, children: view()) {
  <dt>{columns}</dt>
  <dd>children()</dd>
}
