// What's typed into the form for a job.
import ./calendar { date_of, read_day }
import ./draft { Draft }

pub data Entries { date: Text, return_date: Text }

// The entry that can't be read.
pub type Mistake = date | return_date

pub fn Entries.for_draft(draft: Draft) -> Entries {
  Entries {
    date: "{date_of(draft.day)}",
    return_date: draft.return_day.map(day => "{date_of(day)}") else "",
  }
}

// `picked` has what's chosen from lists.
pub fn Entries.read(self, picked: Draft) -> Draft {
  var draft = Draft { ..picked, return_day: none }
  draft.day = read_day(@date) else fail Mistake.date
  if not @return_date.is_empty() {
    draft.return_day = read_day(@return_date) else fail Mistake.return_date
  }

  draft
}
