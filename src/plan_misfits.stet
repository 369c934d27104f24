// The ways in which a plan can fail to fit a month's records. `Plan.try_on` looks for each in turn.
part of plan

// Why a plan can't be tried on the records as they stand.
pub type Misfit =
  | unknown_predecessor(job: Text, predecessor: Entry)
  | late_predecessor(job: Text, predecessor: Entry)
  | unknown_partition(Text)
  | limit_for_unknown_partition(Text)
  | unknown_job(Text)
  | moved_out_of_month(Text)
  | moved_too_early(Text)
  | moved_into_gap(Text)
  | unmatched_prefix(Text)
  | jobs_exceed_reading(Text, Time)

// Returns each job's, in the order of the records' jobs.
fn find_all_predecessors(records: Records, numbers: Map<Entry, Size>) -> List<List<Size>> {
  proved require records.is_numbered_by(numbers)
  claim succeeds == every (_, job) in records.jobs { has_valid_predecessors(records, job) }
  claim if succeeds { are_all_predecessors(result, records) }

  records.jobs.map(((name, job)) => find_predecessors(records, numbers, name, job))
}

// Returns their positions in the records, and leaves out those that had finished when the month
// began. A job from the month before has already started, so it has none.
fn find_predecessors(
  records: Records,
  numbers: Map<Entry, Size>,
  name: Str,
  job: Job,
) -> List<Size> {
  proved require records.is_numbered_by(numbers)
  claim succeeds == has_valid_predecessors(records, job)
  claim if succeeds { are_predecessors(result, records, job) }

  if not records.is_own(job) { return [] }
  (job.after else []).filter_map(predecessor => {
    number = numbers.get(predecessor) else {
      if records.finished.has(predecessor) { return none }
      fail Misfit.unknown_predecessor(name, predecessor)
    }

    if records.jobs[number].1.end() > job.start { fail Misfit.late_predecessor(name, predecessor) }
    number
  })
}

fn Plan.check_caps(self, records: Records) {
  claim succeeds == every partition, _ in @caps { records.readings.has(partition) }

  for partition, _ in @caps {
    if not records.readings.has(partition) { fail Misfit.unknown_partition(partition) }
  }
}

fn Plan.check_wait_limits(self, records: Records) {
  claim succeeds == every partition, _ in @max_wait_minutes { records.readings.has(partition) }

  for partition, _ in @max_wait_minutes {
    if not records.readings.has(partition) { fail Misfit.limit_for_unknown_partition(partition) }
  }
}

fn Plan.check_moves(self, records: Records, numbers: Map<Entry, Size>) {
  proved require records.is_numbered_by(numbers)
  claim succeeds == @has_valid_moves(records)

  for name, start in @moves { check_move(records, numbers, name, start) }
}

fn check_move(records: Records, numbers: Map<Entry, Size>, name: Text, new_start: Time) {
  proved require records.is_numbered_by(numbers)
  claim succeeds == is_valid_move(records, name, new_start)

  number = numbers.get(entries.in_same_month(name)) else fail Misfit.unknown_job(name)
  (_, job) = records.jobs[number]
  if misfit_of_start(records, name, job, new_start) is some(misfit) { fail misfit }
}

// Why the job can't be planned to start then, or none if it can.
fn misfit_of_start(records: Records, name: Text, job: Job, new_start: Time) -> Misfit? {
  claim (result is none) == can_start_at(records, job, records.period.position(new_start))

  period = records.period
  if not period.is_in_month(new_start) { return :moved_out_of_month(name) }
  if job.not_before is some(ready) and new_start < ready { return :moved_too_early(name) }

  // A time with no readings would look idle, and the saving would be false.
  readings = records.readings.get(job.partition) else panic("a job's partition exists")
  start = period.position_of(new_start)
  if readings[start..start + job.intervals()].has(none) { return :moved_into_gap(name) }
  none
}
