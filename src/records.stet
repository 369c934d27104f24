// Everything that's stored about one month, copied out of the store so that it can be worked on.
import time
import ./calendar { PricedMonth, Time }
import ./entries { Entry, ValidEntry }
import ./period { Period }
import ./state { Day, Job, Product, State }
import ./usage { Msu, Usage }

pub data Records {
  period: Period,
  products: List<(Text, Product)>,
  readings: Map<Text, List<Msu?>>,  // for every partition, over the whole period
  jobs: List<(Text, Job)>,  // those that ran in the month, even if they began the night before

  // The entries that name the rest of the month before's jobs, which had ended when this one began.
  finished: Set<Entry>,
}

pub fn Records.new(state: State, month: PricedMonth) -> Records {
  claim result.period == Period(month)
  claim every name: Text { result.readings.has(name) == state.partitions.has(name) }
  claim every name, readings in result.readings { are_stored(readings, state, name, result.period) }
  claim are_jobs_of(result.jobs, state, month)
  claim are_finished_before(result.finished, state, month)
  claim result.products == state.products.entries()

  period = Period(month)
  readings = Map.of(state.partitions.all().keys(), name => (name, readings_in(state, name, period)))
  (jobs, finished) = jobs_in(state, month)
  Records { period, products: state.products.all().to_list(), readings, jobs, finished }
}

fn jobs_in(state: State, month: PricedMonth) -> (List<(Text, Job)>, Set<Entry>) {
  claim are_jobs_of(result.0, state, month)
  claim are_finished_before(result.1, state, month)

  start = calendar.midnight(month.first_day())
  month_before = calendar.month_before(month)
  earlier = state.jobs_of(month_before)
  running_in = earlier.filter(((_, job)) => job.end() > start)
  (running_in + state.jobs_of(month), ended_by(start, earlier, month_before))
}

// The entries for those of a month's jobs that had ended by a time.
fn ended_by(when: Time, jobs: [(Text, Job)], month: time.YearMonth) -> Set<Entry> {
  claim every entry: Entry {
    result.has(entry) == any (name, job) in jobs {
      job.start.interval + job.minutes / 5 <= when.interval and entry.is_dated(month, name)
    }
  }

  Set.of(jobs.filter_map(((name, job)) => if job.end() > when {
    none
  } else {
    entries.in_month(month, name)
  }))
}

// They're the jobs that are stored under the month, and those under the month before that ran past
// its end.
spec fn are_jobs_of(jobs: [(Text, Job)], state: State, month: PricedMonth) -> Bool {
  first_day = time.epoch_day(month.first_day())
  month_before = time.date_of_epoch_day(first_day - 1).year_month()
  every name: Text {
    every job: Job {
      jobs.has((name, job))
        == (state.has_job(month, name, job)
          or (state.has_job(month_before, name, job)
            and job.start.interval + job.minutes / 5 > 288 * first_day))
    }
  }
}

spec fn are_finished_before(finished: Set<Entry>, state: State, month: PricedMonth) -> Bool {
  first_day = time.epoch_day(month.first_day())
  month_before = time.date_of_epoch_day(first_day - 1).year_month()
  every entry: Entry {
    finished.has(entry) == any name: Text {
      any job: Job {
        state.has_job(month_before, name, job)
          and job.start.interval + job.minutes / 5 <= 288 * first_day
          and entry.is_dated(month_before, name)
      }
    }
  }
}

fn readings_in(state: State, partition: Str, period: Period) -> List<Msu?> {
  claim are_stored(result, state, partition, period)

  var readings = List<Msu?>()
  for number, date in period.dates() {
    invariant readings.size == 288 * number
    invariant every at in 0..readings.size {
      readings[at] == state.reading_at(partition, period.interval_at(at))
    }

    day = state.readings.get((partition, date)) else Day.unread()
    prove time.date_of_epoch_day(time.epoch_day(date)) == date

    readings.extend(day.msu)
  }

  readings
}

spec fn are_stored(readings: [Msu?], state: State, partition: Str, period: Period) -> Bool {
  readings.size == period.size and every at in 0..period.size {
    readings[at] == state.reading_at(partition, period.interval_at(at))
  }
}

// Whether it's one of the month's own jobs. The others run in from the month before, so they've
// already started, and a trial can't move, shift or hold them.
pub fn Records.is_own(self, job: Job) -> Bool {
  claim result == @starts_in_month(job)

  @period.is_in_month(job.start)
}

pub spec fn Records.starts_in_month(self, job: Job) -> Bool {
  @period.month.has(@period.position(job.start))
}

// How the `after` of one of the month's jobs names this one.
pub fn Records.entry_for(self, name: Text, job: Job) -> Entry {
  claim @is_entry_for(result, name, job)

  if @is_own(job) {
    entries.in_same_month(name)
  } else {
    entries.in_month(@period.month_before, name)
  }
}

pub spec fn Records.is_entry_for(self, entry: Entry, name: Text, job: Job) -> Bool {
  if @starts_in_month(job) {
    entry == entries.plain(name)
  } else {
    entry.is_dated(@period.month_before, name)
  }
}

// Where each job is in `jobs`, by its entry. So a plain name finds only the month's own jobs.
pub fn Records.job_numbers(self) -> Map<Entry, Size> {
  claim @is_numbered_by(result)
  claim @has_distinct_entries()

  var numbers = Map<Entry, Size>()
  for number, (name, job) in @jobs {
    if numbers.put(@entry_for(name, job), number) is not none {
      panic("a month's jobs are stored by name")
    }
  }

  numbers
}

pub spec fn Records.is_numbered_by(self, numbers: Map<Entry, Size>) -> Bool {
  every entry: Entry { numbers.get(entry) == @job_number(entry) }
}

pub spec fn Records.job_number(self, entry: Entry) -> Size? {
  @jobs.find_where(((name, job)) => @is_entry_for(entry, name, job))
}

pub spec fn Records.has_distinct_entries(self) -> Bool {
  every number, (name, job) in @jobs {
    every entry: Entry {
      if @is_entry_for(entry, name, job) { @job_number(entry) == number }
    }
  }
}

// The entries for the jobs that this one has to wait for in the month's trials.
pub spec fn Records.predecessors_of(self, job: Job) -> [ValidEntry] {
  if @starts_in_month(job) and job.after is some(after) { after } else { [] }
}

// Whether `job` is one of the month's own, and has to wait for the month before's job of this name.
pub spec fn Records.waits_for_earlier(self, job: Job, name: Text) -> Bool {
  any entry in @predecessors_of(job) { entry.is_dated(@period.month_before, name) }
}

pub spec fn Records.is_unread_at(self, partition: Text, at: Int) -> Bool {
  @readings.get(partition) is some(readings) and readings.get(at) is some(none)
}

// An interval with no reading counts as no use. Replies list those as gaps.
pub fn Records.usage(self) -> Usage {
  claim every name, _ in result { @readings.has(name) }
  claim every name, readings in @readings {
    result.get(name) is some(series)
      and series.size == readings.size
      and every at in 0..readings.size { series[at] == (readings[at] else 0) }
  }

  var usage = Usage()
  for name, readings in @readings { usage[name] = readings.map(reading => reading else 0) }

  usage
}
