// Shifts, each of which moves all the jobs whose names begin with a prefix.
part of plan

// How much later a job starts than it was recorded, in minutes. It's negative for earlier.
pub type Shift = Int
  where -1440 <= it <= 1440 and it % minutes_per_interval == 0,
    "must be a multiple of 5, from -1440 to 1440"

pub type Shifts = Map<Name, Shift> where it.size <= 100, "must have at most 100 prefixes"

// Each prefix has to match one of the month's own jobs.
fn Plan.check_prefixes(self, records: Records) {
  claim succeeds == every prefix, _ in @shifts { matches_a_job(records, prefix) }

  for prefix, _ in @shifts {
    if not records.jobs.any(((name, job)) => name.starts_with(prefix) and records.is_own(job)) {
      fail Misfit.unmatched_prefix(prefix)
    }
  }
}

// When the job's shift would start it, or none if it has no shift.
fn Plan.shifted_start(self, name: Text, job: Job, records: Records) -> Time? {
  claim (result is none) == (@shift_target(name, job, records) is none)
  claim if result is some(start) {
    @shift_target(name, job, records) == records.period.position(start)
  }

  if not records.is_own(job) or @moves.has(name) { return none }

  var longest = 0, shift: Shift? = none
  for prefix, minutes in @shifts {
    invariant every other, _ in @shifts {
      if not _rest.has(other) and name.starts_with(other) { other.size <= longest }
    }

    invariant (shift is none and longest == 0) or any best, its_shift in @shifts {
      name.starts_with(best) and best.size == longest and shift == its_shift
    }

    if prefix.size > longest and name.starts_with(prefix) {
      longest = prefix.size
      shift = minutes
    }
  }

  shift.map(minutes => job.start.plus(minutes / minutes_per_interval))
}

// The sorted names of the jobs whose shift can't be applied.
pub fn Plan.not_shifted(self, records: Records) -> List<Text> {
  claim @lists_not_shifted(result, records)

  names = records.jobs.filter_map(((name, job)) => {
    shifted = try @shifted_start(name, job, records)
    if misfit_of_start(records, name, job, shifted) is none { none } else { copy name }
  })

  names.sorted()
}
