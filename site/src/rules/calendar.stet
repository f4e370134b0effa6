// Days, as numbers that can be counted and compared.
import time

// Day 0 is Monday, January 1 of the year 1, and the last is December 31, 9999.
pub const day_count = 3_652_059
pub type Day = Int where 0 <= it < day_count

const first_of_1970 = 719_162

// Monday, March 2, 2026, when the made-up weeks begin.
pub const made_up_monday: Day = 739_676

pub fn date_of(day: Day) -> time.Date { time.Date.from_day_number(day - first_of_1970) }

// Reads a date such as 2026-06-08, or 6/8/2026 with the month first.
pub fn read_day(text: Str) -> Day? {
  date = try if text.has('/') { read_american_date(text) } else { time.Date.parse(text) }
  Day.of(date.day_number() + first_of_1970)
}

fn read_american_date(text: Str) -> time.Date? {
  [month, day, year] = text.split('/').list() else return none
  if month.size > 2 or day.size > 2 or year.size != 4 { return none }
  time.Date.of(try year.parse_digits(10), try month.parse_digits(10), try day.parse_digits(10))
}

pub fn is_weekend(day: Int) -> Bool { day.floor_mod(7) >= 5 }

pub fn monday_of(day: Day) -> Day { day - day % 7 }

pub fn weekday_before(day: Day) -> Int {
  claim result < day and not is_weekend(result)
  claim every between in result + 1..day { is_weekend(between) }

  match day % 7 {
    0 => day - 3
    6 => day - 2
    else => day - 1
  }
}

// The made-up weeks have forty working days, which are counted from 0.
pub const workday_count = 40
pub type Workday = Int where 0 <= it < workday_count

pub fn workday(number: Workday) -> Day { made_up_monday + number / 5 * 7 + number % 5 }

expect "{date_of(workday(0))} {date_of(workday(39))}" == "2026-03-02 2026-04-24"
expect read_day("0001-01-01") == 0 and read_day("9999-12-31") == day_count - 1
expect read_day(each("2026-06-31", "2026-02-29", "2026-6-6", "0000-12-31", "")) is none
expect read_day(each("6/8/26", "6/8/02026", "2026/06/08", "006/8/2026", "6/008/2026")) is none
expect read_day(each("6/8", "6//2026", "6/8/2026/", "+6/8/2026", "6/ 8/2026", "6/8/-202")) is none
expect read_day(each("6-8-2026", "6/8-2026", "6/8/2026 0:00", "12/31/0000")) is none

test "a day is written as the date that reads back as it, and has that date's weekday" (day: Day) {
  expect read_day("{date_of(day)}") == day
  expect is_weekend(day) == (date_of(day).weekday() > 5)
  expect date_of(monday_of(day)) == date_of(day).monday()
}

test "with slashes, the month is always first, and a date that isn't real isn't moved to one that is" {
  for year in [1900, 2000, 2026, 2028] {
    for month in 0..=32 {
      for day in 0..=32 {
        expect read_day("{month}/{day}/{year}")
          == read_day("{year}-{month.zero_pad(2)}-{day.zero_pad(2)}")
      }
    }
  }
}
