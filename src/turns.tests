// What the tests around the turn of a month draw their inputs from.
import time

pub table Turn  | earlier: Str | later: Str {
  new_year      | "2026-12"    | "2027-01"
  february      | "2027-02"    | "2027-03"
  leap_february | "2028-02"    | "2028-03"
  april         | "2027-04"    | "2027-05"
}

// The time on Brasília's clocks, such as 2027-01-05T22:00, a number of five-minute steps from the
// turn. Its first 7 bytes are the month.
pub fn Turn.clock(self, step: Int) -> Text {
  turn = time.parse("{@later}-01T00:00:00Z") else panic("that's a time")
  time.format(turn + 5m * step)[..16]
}

pub table Length | steps: Int {
  five_minutes   | 1
  ten_minutes    | 2
  hour           | 12
  day            | 288
}

pub type JobName = cards | ledger
