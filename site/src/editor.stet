// The job that's open in the form, and saving or removing it.
import ./books
import ./rules/calendar { Day }
import ./rules/draft as drafts { Draft }
import ./rules/entries { Entries }
import ./rules/season { Job }
import ./selection
import ./undo

// What the form starts with, while it's open.
pub var opened: Entries? = none

pub fn open_new(day: Day) { @opened = Entries.for_new_job(day, books.season.names) }
pub fn open(job: Job) { @opened = Entries.for_job(job) }
pub fn close() { @opened = none }

pub fn save(draft: Draft) {
  // The form already says what's wrong with a draft that can't be booked.
  change = books.book(draft) catch _ { return }
  close()
  selection.open_day(draft.day)

  // It doesn't say "Saved", since the browser may have refused that.
  done = if draft.original is none { "Added a job" } else { "Changed the job" }
  undo.offer("{done} at {draft.customer.name} on {books.date(draft.day)}.", change)
}

pub fn remove(job: Job) {
  // The form stays open, and says that the job has changed.
  change = books.remove(job) catch _ { return }
  close()
  undo.offer("Removed the job at {job.customer.name} on {books.date(job.day)}.", change)
}
