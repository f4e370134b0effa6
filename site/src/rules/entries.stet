// A job as it's being filled in: all that's been picked or typed in its form.
import ./calendar { Day, date_of, read_day }
import ./cast
import ./cells { bill_text, read_bill, read_minutes }
import ./draft { Draft }
import ./names as naming { Name, Names, Site }
import ./season { Job, ReturnVisit, Supplies }

// The form starts with these, for a new job and for a new return visit.
const usual_minutes = 60
const usual_return_minutes = 30

// `original` is the job as it was when it was opened, and is none for a new one. `is_suggested` is
// true while the time at the counter is another job's, which the form filled in.
pub type Entries {
  pub readonly original: Job?,
  pub customer: Site,
  pub kind: Name,
  pub date: Text,
  pub minutes: Text,
  pub bill: Text,
  pub readonly supplier: Site?,
  pub readonly supplier_minutes: Text,
  is_suggested: Bool = false,
  pub return_date: Text,
  pub return_minutes: Text,
}

// The entry that can't be read.
pub type Mistake = date | minutes | bill | supplier_minutes | return_date | return_minutes

pub fn Entries.for_job(job: Job) -> Entries { Entries.showing(Draft.from_job(job)) }

// It's none if there's nobody to do a job for.
pub fn Entries.for_new_job(day: Day, names: Names) -> Entries? {
  customer = try usual_or_first(cast.site_of(:dairy), names.customers)
  kind = try usual_or_first(cast.name_of(:machinery), names.kinds)
  Entries.showing(Draft { day, customer, kind, minutes: usual_minutes })
}

fn usual_or_first<T: Equal + Copy + Owned>(usual: T, choices: [T]) -> T? {
  if choices.has(usual) { usual } else { choices.first() }
}

fn Entries.showing(draft: Draft) -> Entries {
  Entries {
    original: draft.original,
    customer: draft.customer,
    kind: draft.kind,
    date: "{date_of(draft.day)}",
    minutes: "{draft.minutes}",
    bill: bill_text(draft.bill),
    supplier: draft.supplies?.supplier,
    supplier_minutes: draft.supplies.map(run => "{run.minutes}") else "",
    return_date: draft.return_visit.map(visit => "{date_of(visit.day)}") else "",
    return_minutes: "{draft.return_visit?.minutes else usual_return_minutes}",
  }
}

// Until there's a time at the counter that's his own, it's that of another job with this supplier.
pub fn Entries.pick_supplier(edit self, supplier: Site?, jobs: [Job]) {
  // A time that the job had, or that he typed, stays, and so does everything else.
  claim if not old @is_suggested and not (old @supplier_minutes).is_blank() {
    self == Entries { ..old self, supplier }
  }

  @supplier = supplier
  if not (@is_suggested or @supplier_minutes.is_blank()) { return }
  runs = jobs.filter_map(job => job.supplies)
  if runs.last_where(run => supplier == run.supplier) is some(run) {
    @supplier_minutes = "{run.minutes}"
    @is_suggested = true
  }
}

// What he types is his own, even if it's the time that was suggested.
pub fn Entries.type_supplier_minutes(edit self, typed: Str) {
  @supplier_minutes = typed
  @is_suggested = false
}

// It fails with the first entry in the form that can't be read.
pub fn Entries.read(self) -> Draft {
  Draft {
    original: @original,
    customer: @customer,
    kind: @kind,
    day: read_day(@date) else fail Mistake.date,
    minutes: read_minutes(@minutes) else fail Mistake.minutes,
    bill: if @bill.is_blank() { none } else { some(read_bill(@bill) else fail Mistake.bill) },
    supplies: @read_supplies(),
    return_visit: @read_return_visit(),
  }
}

fn Entries.read_supplies(self) -> Supplies? {
  supplier = try @supplier
  minutes = read_minutes(@supplier_minutes) else fail Mistake.supplier_minutes
  Supplies { supplier, minutes }
}

fn Entries.read_return_visit(self) -> ReturnVisit? {
  if @return_date.is_empty() { return none }
  day = read_day(@return_date) else fail Mistake.return_date
  minutes = read_minutes(@return_minutes) else fail Mistake.return_minutes
  ReturnVisit { day, minutes }
}
