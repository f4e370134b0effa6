// Gathers the rows of a file into a season, whole or not at all. This is the part of loading that's
// proved. It starts from rows whose cells have been read.
import ./calendar
import ./flaws { BadRow, Refusal }
import ./names { Names }
import ./season { Job, Season, is_in_reach, stop_count }
import ./shares { max_stops }

part proofs/gathering

pub const most_rows_listed = 10

// A row that isn't blank.
pub type Line = job(number: Int, job: Job) | bad(BadRow)

// No row is dropped or added, and each job is the one in its row.
pub spec fn holds_jobs_of(jobs: [Job], lines: [Line]) -> Bool {
  jobs.size == lines.size
    and every at, line in lines { line is :job(_, job) and jobs[at].is_spelling_of(job) }
}

// The same jobs in the same order, numbered from 1.
pub spec fn is_renumbering(jobs: [Job], saved: [Job]) -> Bool {
  jobs.size == saved.size
    and every at, job in jobs { job.id == at + 1 and is_same_job(job, saved[at]) }
}

pub spec fn is_same_job(a: Job, b: Job) -> Bool { Job { ..a, id: 0 } == Job { ..b, id: 0 } }

pub spec fn are_rows_of(lines: [Line], saved: [Job]) -> Bool {
  lines.size == saved.size
    and every at, line in lines { line is :job(_, job) and is_same_job(job, saved[at]) }
}

pub fn gather(lines: [Line]) -> Season {
  claim if succeeds { lines.size > 0 and holds_jobs_of(result.jobs, lines) }

  // The rows of any jobs that the page can hold are accepted, and give those very jobs.
  claim every saved: Season {
    if lines.size > 0 and are_rows_of(lines, saved.jobs) {
      succeeds and is_renumbering(result.jobs, saved.jobs)
    }
  }

  if lines.is_empty() { fail Refusal.no_jobs }
  var season = Season(Names.empty()), bad_rows = List<BadRow>()
  for at, line in lines {
    invariant if bad_rows.is_empty() { holds_jobs_of(season.jobs, lines[..at]) }
    invariant every saved: Season {
      if are_rows_of(lines, saved.jobs) { bad_rows.is_empty() and is_start_of(season, saved, at) }
    }

    bad_row = add_line(edit season, line, at + 1) else continue
    if bad_rows.size == most_rows_listed { fail Refusal.bad_rows(bad_rows, true) }
    bad_rows.push(bad_row)
  }

  if not bad_rows.is_empty() { fail Refusal.bad_rows(bad_rows, false) }
  season
}

// Returns the row if it's a bad one.
fn add_line(edit season: Season, line: Line, id: Int) -> BadRow? {
  proved require every job in season.jobs { job.id < id }
  claim if result is none {
    line is :job(_, written)
      and season.jobs.last() is some(job)
      and job.id == id
      and job.is_spelling_of(written)
      and season.jobs == old season.jobs + [job]
  } else {
    season.jobs == old season.jobs
  }

  claim every saved: Season {
    if is_next(old season, saved, line, id) { result is none and is_start_of(season, saved, id) }
  }

  prove every saved: Season {
    if is_next(season, saved, line, id) {
      line is :job(_, job) and has_room(season.jobs, job) and job.is_named_in(saved.names)
    }
  } by {
    if is_next(season, saved, line, id) and line is :job(_, job) {
      next_job_fits(season.jobs, saved, job)
    }
  }

  match line {
    :bad(bad_row) => bad_row
    :job(number, written) => {
      job = season.learn_names(written) catch misfit {
        return BadRow { number, flaw: :misfit(misfit) }
      }

      season.put(Job { ..job, id }) catch clash { return BadRow { number, flaw: :clash(clash) } }
      none
    }
  }
}
