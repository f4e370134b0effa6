// Explains the columns of a file of jobs.
import ../rules/names { Role, max_name_length }
import ../rules/season { max_days_apart }
import ../rules/shares { max_stops }
import ../words

pub view FileHelp() {
  <details class="whole-row" id="file-help">
    <summary>"What goes in a file of jobs"</summary>
    <p>
      "Save your spreadsheet as CSV. Its first row names all of these columns, in any order. Other columns and blank rows are ignored. For an example, press Save jobs."
    </p>
    <dl>
      <Entry columns="date">
        "Like 2026-06-08, or 6/8/2026, where the month comes first and the year has four digits. Weekends are included. A day holds {words.spelled(max_stops)} stops, and no two stops may be over {max_days_apart} days apart."
      </Entry>
      <Entry columns="customer, kind">
        "Your own names, of up to {max_name_length} characters, for up to {Role.customer.most} customers and {Role.kind.most} kinds of work. Names that differ only in case or outer spaces are one."
      </Entry>
      <Entry columns="east, north">
        "The customer's one address, in whole miles from the shop, from {words.offset_range}. The shop is 0,0."
      </Entry>
      <Entry columns="minutes">
        "The time at the torch, as a whole number from {words.minutes_range}."
      </Entry>
      <Entry columns="billed">
        "What you charged, without materials, from 0 to {words.largest_bill}. Blank means your torch rate."
      </Entry>
      <Entry columns="supplier, supplier_east, supplier_north, supplier_minutes">
        "One of up to {Role.supplier.most} suppliers, its one address, and {words.minutes_range} minutes at the counter for this job. Fill in all four or none. Supplies are fetched on the last weekday before the job."
      </Entry>
      <Entry columns="return_date, return_minutes">
        "An unpaid return visit on a later day, of {words.minutes_range} minutes. Its date can be in either form. Fill in both or neither."
      </Entry>
    </dl>
  </details>
}

view Entry(columns: Str, children: view()) {
  <dt>{columns}</dt>
  <dd>children()</dd>
}
