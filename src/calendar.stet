// Time as the planner counts it: in five-minute intervals, on Brasília's calendar.
import error { Sentence }
import time

pub const minutes_per_interval = 5
pub const intervals_per_day = 288

// Brasília has had no daylight saving time since 2019, which is why earlier years are refused.
const utc_offset_minutes = -180
const first_year = 2020
const last_year = 2999

pub type Month = time.YearMonth where first_year <= it.year <= last_year
pub type Date = time.Date where first_year <= it.year <= last_year

// A trial is also priced in the month after its own, which can be just past the last year.
pub type PricedMonth = time.YearMonth where first_year <= it.year <= last_year + 1

pub fn month_after(month: Month) -> PricedMonth {
  month.plus_months(1) else panic("the calendar goes on past the last year")
}

pub fn month_before(month: PricedMonth) -> time.YearMonth {
  midnight(month.first_day()).plus(-1).date().year_month()
}

// A length of time that's a whole number of intervals, up to a day.
pub type Minutes = Int
  where 5 <= it <= 1440 and it % minutes_per_interval == 0,
    "must be a multiple of 5, from 5 to 1440"

// The start of an interval, counted from midnight of 1970-01-01 in Brasília.
pub data Time { interval: Int }
pub Time is Ordered

pub Time is Shown, FromText {
  misfit = "must be an RFC 3339 time on a five-minute boundary, in the years 2020 to 2999"

  fn text(self) -> Text {
    time.Timestamp.of(@moment()).format_with_offset(utc_offset_minutes)
  }

  fn read(text: Str) -> Time? {
    (seconds, nanoseconds) = (time.Timestamp.parse(text) catch _ { return none }).to_parts()
    local_seconds = seconds + utc_offset_minutes * 60
    if nanoseconds != 0 or local_seconds % (minutes_per_interval * 60) != 0 { return none }

    found = Time { interval: local_seconds / (minutes_per_interval * 60) }
    if found.is_supported() { found } else { none }
  }
}

pub fn midnight(date: time.Date) -> Time {
  Time { interval: date.day_number() * intervals_per_day }
}

pub fn Time.is_supported(self) -> Bool {
  earliest = midnight(time.Date { year: first_year, month: 1, day: 1 })
  too_late = midnight(time.Date { year: last_year + 1, month: 1, day: 1 })
  earliest <= self < too_late
}

// This is private because a Moment is shown in UTC.
fn Time.moment(self) -> Moment {
  Moment.from_seconds((@interval * minutes_per_interval - utc_offset_minutes) * 60)
}

// The time as it's shown elsewhere. An error's message can be built from numbers, but not from
// text.
pub fn Time.for_error(self) -> Sentence {
  (date, minutes) = (@date(), @of_day() * minutes_per_interval)
  day: Sentence = "{date.year}-{two_digits(date.month)}-{two_digits(date.day)}"
  "{day}T{two_digits(minutes / 60)}:{two_digits(minutes % 60)}:00-03:00"
}

fn two_digits(number: Int) -> Sentence { "{number / 10}{number % 10}" }

pub fn Time.plus(self, intervals: Int) -> Time { Time { interval: @interval + intervals } }

pub fn Time.date(self) -> time.Date { time.Date.from_day_number(@interval / intervals_per_day) }

// How many intervals have passed since midnight.
pub fn Time.of_day(self) -> Int { @interval % intervals_per_day }
