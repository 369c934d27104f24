// The routes for usage readings.
import error
import json { Json }
import time
import server/http { Request, Response, SignedIn }
import server/verbs { Verbs }
import ./access { Operator }
import ./calendar { Date, Time, intervals_per_day, minutes_per_interval }
import ./names { Name }
import ./state { database, Day, State }
import ./usage { Msu }

pub fn add_routes(edit router: http.Router<Text>) {
  router.read("GET /partitions/:partition/readings/:date", show_day)
  router.write("DELETE /partitions/:partition/readings/:date", delete_day)
  router.with(http.Options { max_body: 1 << 20 }, group => {
    group.write("POST /partitions/:partition/readings", submit)
  })
}

const max_days_at_once = 62

// An average over a longer time could hide most of a four-hour peak.
type ReadingMinutes = Int
  where 5 <= it <= 60 and it % minutes_per_interval == 0, "must be a multiple of 5, from 5 to 60"

// Consecutive readings, each of which is the average use over `interval_minutes`.
data Readings is Json { start: Time, interval_minutes: ReadingMinutes, msu: List<Msu> }

fn submit(operator: Operator, request: Request, partition: Name, readings: Readings) -> Response {
  intervals_each = readings.interval_minutes / minutes_per_interval
  intervals = readings.msu.size * intervals_each
  error.check(
    1 <= intervals <= max_days_at_once * intervals_per_day,
    "the readings must cover from 5 minutes to {max_days_at_once} days",
  )

  error.check(readings.start.plus(intervals - 1).is_supported(), "the readings end too late")

  by_interval = List.filled_by(intervals, at => readings.msu[at / intervals_each])
  operator.write(request, state => {
    if not state.partitions.has(partition) { fail error.not_found() }
    record(edit state, partition, readings.start, by_interval)
  })
}

// Replaces the readings for the intervals from `start` on, and keeps the rest of each day.
fn record(edit state: State, partition: Str, start: Time, by_interval: [Msu]) {
  claim every key: (Text, time.Date) {
    key.0 == partition or state.readings.row(key) == (old state).readings.row(key)
  }

  var done = 0
  while done < by_interval.size {
    from = start.plus(done)
    count = min(intervals_per_day - from.of_day(), by_interval.size - done)
    var day = state.readings.get((partition, from.date())) else Day.unread()
    for at in 0..count { day.msu[from.of_day() + at] = by_interval[done + at] }
    state.readings.put((partition, from.date()), day)
    done += count
  }
}

data DayReply is Json { start: Time, interval_minutes: Int, msu: List<Msu?> }

fn show_day(_: SignedIn<Text>, partition: Name, date: Date) -> DayReply {
  day = error.found(database.state().readings.get((partition, date)))
  DayReply { start: calendar.midnight(date), interval_minutes: minutes_per_interval, msu: day.msu }
}

fn delete_day(operator: Operator, request: Request, partition: Name, date: Date) -> Response {
  operator.write(request, state => {
    if not state.readings.has((partition, date)) { fail error.not_found() }
    state.readings.remove((partition, date))
  })
}
