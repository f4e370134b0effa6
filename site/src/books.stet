// The season and the prices, which are saved in the browser, and the ledger that follows from them.
import storage
import ./rules/calendar { Day, date_of }
import ./rules/cast
import ./rules/draft { Draft, Problem }
import ./rules/season { Job, Season }
import ./rules/earnings { CentsPerMile, HourlyDollars, Prices }
import ./rules/ledger
import ./rules/sample
import ./rules/weeks
import ./words

const first_seed = 3

live saved_season = storage.slot("season", sample.made_up(first_seed))
live saved_prices = storage.slot("prices", Prices {})

pub live season = @saved_season.value
pub live prices = @saved_prices.value
pub live accounts = ledger.accounts(@season)
pub live days = weeks.days_for(@season.jobs)
pub live is_in_made_up_county = @season.names == cast.names()
pub live is_billed_alike = @is_in_made_up_county and @season.jobs.all(job => job.bill is none)

// Dates are written with their years once the stops fall in more than one.
pub live spans_years =
  Set.of(@season.jobs.flat_map(job => job.days().map(day => date_of(day).year))).size > 1

// The sample stands in for what can't be read.
pub live is_season_unreadable = @saved_season.is_unreadable
pub live are_prices_unreadable = @saved_prices.is_unreadable

// The class that colors an hourly rate by whether it meets the target.
pub fn tone(cents: Int) -> Literal {
  if cents >= @prices.target * 100 { "met" } else { "short" }
}

pub fn date(day: Day) -> Text { words.date(day, @spans_years) }
pub fn weekday_and_date(day: Day) -> Text { words.weekday_and_date(day, @spans_years) }

pub fn set_torch_rate(dollars: HourlyDollars) {
  @saved_prices.change(it => it.torch_rate = dollars)
}

pub fn set_truck_cost(cents: CentsPerMile) { @saved_prices.change(it => it.truck_cost = cents) }
pub fn set_target(dollars: HourlyDollars) { @saved_prices.change(it => it.target = dollars) }

pub data Change { before: Season, after: Season }

pub fn book(draft: Draft) -> Change {
  @saved_season.change(it => {
    before = copy it
    _ = draft.book(edit it)
    Change { before, after: it }
  })
}

pub fn remove(job: Job) -> Change {
  @saved_season.change(it => {
    before = copy it
    if not it.remove(job) { fail Problem.changed_elsewhere }
    Change { before, after: it }
  })
}

// It fails if he has to be asked first. That goes by what's saved, which may be newer than this
// tab.
pub fn replace_season(other: Season, is_agreed: Bool) -> Change {
  @saved_season.change(it => {
    before = it.replace_with(other, is_agreed)
    Change { before, after: it }
  })
}

// Returns false if there's been a later change, in this tab or another, which undoing would erase.
pub fn undo(change: Change) -> Bool {
  @saved_season.change(it => {
    if it != change.after { return false }
    it = change.before
    true
  })
}
