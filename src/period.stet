// A billing month with a margin on each side. The planner's lists have an item for each interval of
// a period, and it refers to a time by its position in those.
import time
import ./calendar { PricedMonth, Time, intervals_per_day }
import ./usage { Span }

// The day before holds the start of any window or job that reaches into the month.
const days_before = 1

// The month's last jobs, and any work that a cap has delayed, get this long to finish.
const days_after = 2

pub type Period {
  first: Time,
  pub readonly month: Span,
  pub readonly size: Size,
  pub readonly month_before: time.YearMonth,
}
  claim @first.interval >= 0 and @first.interval % 288 == 0 and @size % 288 == 0
  claim @month.start == 288 and @size == @month.end + 2 * 288

pub fn Period.new(month: PricedMonth) -> Period {
  claim result.interval_at(result.month.start) == 288 * month.first_day().day_number()
  claim result.interval_at(result.month.end) == 288 * (month.last_day().day_number() + 1)
  claim result.month_before
    == time.date_of_epoch_day(time.epoch_day(month.first_day()) - 1).year_month()

  start = days_before * intervals_per_day
  end = start + month.last_day().day * intervals_per_day
  Period {
    first: calendar.midnight(month.first_day()).plus(-start),
    month: Span { start, end },
    size: end + days_after * intervals_per_day,
    month_before: calendar.month_before(month),
  }
}

pub fn Period.time_at(self, position: Int) -> Time { @first.plus(position) }

pub fn Period.position_of(self, when: Time) -> Int { when.interval - @first.interval }

// The same for claims, where the arithmetic is exact.
pub spec fn Period.position(self, when: Time) -> Int { when.interval - @first.interval }

pub spec fn Period.interval_at(self, position: Int) -> Int { @first.interval + position }

pub fn Period.is_in_month(self, when: Time) -> Bool {
  @month.start <= @position_of(when) < @month.end
}

pub fn Period.follows(self, earlier: Period) -> Bool {
  @time_at(@month.start) == earlier.time_at(earlier.month.end)
}

pub fn Period.dates(self) -> List<time.Date> {
  claim result.size * 288 == @size
  claim every number, date in result { 288 * time.epoch_day(date) == @interval_at(288 * number) }

  @first.date().through(@time_at(@size - 1).date())
}

test "a period has its month's days and the margins" {
  leap_february = Period(time.YearMonth { year: 2028, month: 2 })
  expect "{leap_february.time_at(leap_february.month.start)}" == "2028-02-01T00:00:00-03:00"
  expect "{leap_february.time_at(leap_february.month.end)}" == "2028-03-01T00:00:00-03:00"
  expect leap_february.dates().size == 32 and leap_february.size == 32 * 288
}
