// What's typed into the form for a job.
import ./calendar { date_of, read_day }
import ./cells { bill_text, read_bill, read_minutes }
import ./draft { Draft }
import ./names { Site }
import ./season { Job, Supplies }

// `is_suggested` is true while the time at the counter is another job's, which the form filled in.
pub data Entries {
  date: Text,
  minutes: Text,
  bill: Text,
  supplier: Site?,
  supplier_minutes: Text,
  is_suggested: Bool = false,
  return_date: Text,
  return_minutes: Text,
}

// The entry that can't be read.
pub type Mistake = date | minutes | bill | supplier_minutes | return_date | return_minutes

pub fn Entries.for_draft(draft: Draft) -> Entries {
  Entries {
    date: "{date_of(draft.day)}",
    minutes: "{draft.minutes}",
    bill: bill_text(draft.bill),
    supplier: draft.supplies?.supplier,
    supplier_minutes: draft.supplies.map(run => "{run.minutes}") else "",
    return_date: draft.return_day.map(day => "{date_of(day)}") else "",
    return_minutes: "{draft.return_minutes}",
  }
}

// Until there's a time at the counter that's his own, it's that of another job with this supplier.
pub fn Entries.pick_supplier(edit self, supplier: Site?, jobs: [Job]) {
  // A time that the job had, or that he typed, stays, and so does everything else.
  claim if not old @is_suggested and not (old @supplier_minutes).is_blank() {
    self == Entries { ..old self, supplier }
  }

  @supplier = supplier
  if not (@is_suggested or @supplier_minutes.is_blank()) { return }
  runs = jobs.filter_map(job => job.supplies)
  if runs.last_where(run => supplier == run.supplier) is some(run) {
    @supplier_minutes = "{run.minutes}"
    @is_suggested = true
  }
}

// `picked` has the job that was opened, the customer and the kind of work.
pub fn Entries.read(self, picked: Draft) -> Draft {
  var draft = Draft { ..picked, bill: none, supplies: none, return_day: none }
  draft.day = read_day(@date) else fail Mistake.date
  draft.minutes = read_minutes(@minutes) else fail Mistake.minutes
  if not @bill.is_blank() { draft.bill = read_bill(@bill) else fail Mistake.bill }
  if @supplier is some(supplier) {
    minutes = read_minutes(@supplier_minutes) else fail Mistake.supplier_minutes
    draft.supplies = Supplies { supplier, minutes }
  }

  if not @return_date.is_empty() {
    draft.return_day = read_day(@return_date) else fail Mistake.return_date
    draft.return_minutes = read_minutes(@return_minutes) else fail Mistake.return_minutes
  }

  draft
}
