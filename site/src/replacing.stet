// Replacing all the jobs, with a file's or with made-up weeks.
import widgets/dialog
import ./books
import ./files
import ./rules/sample
import ./rules/season { Season }
import ./rules/trip
import ./selection
import ./undo
import ./words

pub action load(file: File) {
  queue if running

  loaded = await files.read_season(file) else return
  jobs = words.jobs(loaded.jobs.size)
  await replace_jobs(loaded, "the {jobs} in this file", "Loaded {jobs}.")
}

pub action make_up_season() {
  skip if running

  made_up = sample.made_up(Random.below(1_000_000_000))
  await replace_jobs(made_up, "eight made-up weeks", "Made up eight new weeks.")
}

fn replace_jobs(season: Season, what: Str, notice: Str) {
  change = books.replace_season(season, false) catch _ {
    is_agreed = await dialog.confirm(
      "Replace your jobs?",
      detail: "All of them will give way to {what}. To keep a copy, cancel and press Save jobs.",
      accept: "Replace",
      is_destructive: true,
    )
    if not is_agreed { return }
    books.replace_season(season, true) catch _ { panic("he has agreed") }
  }

  files.dismiss_refusal()
  selection.clear()
  selection.open_day(trip.showcase_day(books.accounts))
  undo.offer(notice, change)
}
