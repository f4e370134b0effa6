// The job that's open in the form, and the changes to the season that can be undone.
import widgets/toasts
import ./books
import ./rules/draft as drafts { Draft }
import ./rules/season { Day, Job }
import ./rules/trip
import ./selection
import ./words

pub var opened: Draft? = none

pub fn open_new(day: Day) { @opened = Draft { day } }
pub fn open(job: Job) { @opened = Draft.from_job(job) }
pub fn close() { @opened = none }

pub fn save(draft: Draft) {
  // The form already says what's wrong with a draft that can't be booked.
  change = books.book(draft) catch _ { return }
  close()
  selection.open_day(draft.day)
  offer_undo("Saved the job at {draft.customer.label} on {words.date(draft.day)}.", change)
}

pub fn remove(job: Job) {
  // The form stays open, and says that the job has changed.
  change = books.remove(job) catch _ { return }
  close()
  offer_undo("Removed the job at {job.customer.label} on {words.date(job.day)}.", change)
}

pub fn make_up_season() {
  change = books.make_up_season(Random.below(1_000_000_000))
  selection.open_day(trip.showcase_day(books.accounts))
  offer_undo("Made up eight new weeks.", change)
}

action offer_undo(notice: Text, change: books.Change) {
  overlap if running

  if await toasts.show_with_button(notice, "Undo") and not books.undo(change) {
    toasts.show("That can't be undone, since the jobs have changed again.", kind: :warning)
  }
}
