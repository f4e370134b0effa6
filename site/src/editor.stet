// The job that's open in the form, and the changes to the season that can be undone.
import widgets/toasts
import ./books
import ./rules/calendar { Day }
import ./rules/draft as drafts { Draft }
import ./rules/season { Job }
import ./rules/trip
import ./selection

pub var opened: Draft? = none

// Changes that came in quick succession, oldest first, each with its notice.
var undoable: List<(Text, books.Change)> = []

pub fn open_new(day: Day) { @opened = Draft.on_day(day, books.season.names) }
pub fn open(job: Job) { @opened = Draft.from_job(job) }
pub fn close() { @opened = none }

pub fn save(draft: Draft) {
  // The form already says what's wrong with a draft that can't be booked.
  change = books.book(draft) catch _ { return }
  close()
  selection.open_day(draft.day)

  // It doesn't say "Saved", since the browser may have refused that.
  done = if draft.original is none { "Added a job" } else { "Changed the job" }
  offer_undo("{done} at {draft.customer.name} on {books.date(draft.day)}.", change)
}

pub fn remove(job: Job) {
  // The form stays open, and says that the job has changed.
  change = books.remove(job) catch _ { return }
  close()
  offer_undo("Removed the job at {job.customer.name} on {books.date(job.day)}.", change)
}

pub fn make_up_season() {
  change = books.make_up_season(Random.below(1_000_000_000))
  selection.open_day(trip.showcase_day(books.accounts))
  offer_undo("Made up eight new weeks.", change)
}

// Only the latest change can be undone, so only it is offered. Undoing it offers the one before.
action offer_undo(notice: Text, change: books.Change) {
  restart if running

  @undoable.push((notice, change))
  while @undoable.last() is some((latest_notice, latest)) {
    if not await toasts.show_with_button(latest_notice, "Undo") { break }
    if not books.undo(latest) {
      toasts.show("That can't be undone, since the jobs have changed again.", kind: :warning)
      break
    }

    _ = @undoable.pop()

    // The next button is in the same place, and mustn't catch the second half of a double click.
    await sleep(500ms)
  }

  @undoable = []
}
