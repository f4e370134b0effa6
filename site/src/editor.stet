// The job that's open in the form, the files that he loads and saves, and the changes to the season
// that can be undone.
import widgets/dialog
import widgets/toasts
import ./books
import ./rules/calendar { Day }
import ./rules/draft as drafts { Draft }
import ./rules/entries { Entries }
import ./rules/flaws { Refusal }
import ./rules/sample
import ./rules/season { Job, Season }
import ./rules/sheet
import ./rules/trip
import ./selection
import ./words

// What the form starts with, while it's open.
pub var opened: Entries? = none

// The last file that he chose, if it wasn't loaded. There's no reason if it couldn't be opened.
pub data Refused { file_name: Text, reason: Refusal? }
pub var refused: Refused? = none

// Changes that came in quick succession, oldest first, each with its notice.
var undoable: List<(Text, books.Change)> = []

pub fn open_new(day: Day) { @opened = Entries.for_new_job(day, books.season.names) }
pub fn open(job: Job) { @opened = Entries.for_job(job) }
pub fn close() { @opened = none }

pub fn save(draft: Draft) {
  // The form already says what's wrong with a draft that can't be booked.
  change = books.book(draft) catch _ { return }
  close()
  selection.open_day(draft.day)

  // It doesn't say "Saved", since the browser may have refused that.
  done = if draft.original is none { "Added a job" } else { "Changed the job" }
  offer_undo("{done} at {draft.customer.name} on {books.date(draft.day)}.", change)
}

pub fn remove(job: Job) {
  // The form stays open, and says that the job has changed.
  change = books.remove(job) catch _ { return }
  close()
  offer_undo("Removed the job at {job.customer.name} on {books.date(job.day)}.", change)
}

pub action make_up_season() {
  skip if running

  made_up = sample.made_up(Random.below(1_000_000_000))
  await replace_jobs(made_up, "eight made-up weeks", "Made up eight new weeks.")
}

pub action load(file: File) {
  queue if running

  file_name = Files.name(file)
  @refused = none
  bytes = await Files.read_bytes(file) else {
    @refused = Refused { file_name, reason: none }
    return
  }

  loaded = sheet.load(bytes) catch reason {
    @refused = Refused { file_name, reason }
    return
  }

  jobs = words.jobs(loaded.jobs.size)
  await replace_jobs(loaded, "the {jobs} in this file", "Loaded {jobs}.")
}

pub fn dismiss_refusal() { @refused = none }

pub fn download() {
  Files.download(Files.from_bytes("jobs.csv", "text/csv", sheet.save(books.season.jobs)))
}

fn replace_jobs(season: Season, what: Str, notice: Str) {
  change = books.replace_season(season, false) catch _ {
    is_agreed = await dialog.confirm(
      "Replace your jobs?",
      detail: "All of them will give way to {what}. To keep a copy, cancel and press Save jobs.",
      accept: "Replace",
      is_destructive: true,
    )
    if not is_agreed { return }
    books.replace_season(season, true) catch _ { panic("he has agreed") }
  }

  dismiss_refusal()
  selection.clear()
  selection.open_day(trip.showcase_day(books.accounts))
  offer_undo(notice, change)
}

// Only the latest change can be undone, so only it is offered. Undoing it offers the one before.
action offer_undo(notice: Text, change: books.Change) {
  restart if running

  @undoable.push((notice, change))
  while @undoable.last() is some((latest_notice, latest)) {
    if not await toasts.show_with_button(latest_notice, "Undo") { break }
    if not books.undo(latest) {
      toasts.show("That can't be undone, since the jobs have changed again.", kind: :warning)
      break
    }

    _ = @undoable.pop()

    // The next button is in the same place, and mustn't catch the second half of a double click.
    await sleep(500ms)
  }

  @undoable = []
}
