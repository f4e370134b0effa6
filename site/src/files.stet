// The files of jobs that he loads and saves.
import ./books
import ./rules/flaws { Refusal }
import ./rules/season { Season }
import ./rules/sheet

// The last file that he chose, if it wasn't loaded. There's no reason if it couldn't be opened.
pub data Refused { file_name: Text, reason: Refusal? }
pub var refused: Refused? = none

// It's none if the file is refused.
pub fn read_season(file: File) -> Season? {
  file_name = Files.name(file)
  @refused = none
  bytes = await Files.read_bytes(file) else {
    @refused = Refused { file_name, reason: none }
    return none
  }

  sheet.load(bytes) catch reason {
    @refused = Refused { file_name, reason }
    return none
  }
}

pub fn dismiss_refusal() { @refused = none }

pub fn download() {
  Files.download(Files.from_bytes("jobs.csv", "text/csv", sheet.save(books.season.jobs)))
}
