// The stored data, and the rules that every change to it has to pass.
import error
import json { Json }
import time
import server/saved_state { Tx }
import server/store
import ./access { Role }
import ./calendar { Minutes, Time, intervals_per_day, minutes_per_interval }
import ./entries { ValidEntry }
import ./names { Name }
import ./plan { Plan }
import ./pricing { Tiers }
import ./usage { Msu, PositiveMsu }

// A separate section of the machine. It's known only by its name, which is its key.
pub data Partition {}

// A partition that was listed twice would be charged for twice.
pub type PartitionNames = List<Name>
  where it.size >= 1 and Set.of(it).size == it.size,
    "must name at least one partition, and none twice"

pub data Product is Json { partitions: PartitionNames, tiers: Tiers }

// A partition's use in each interval of one day, or none where there's no reading.
pub data Day { msu: List<Msu?> } where msu.size == intervals_per_day

pub fn Day.unread() -> Day { Day { msu: List.filled(intervals_per_day, none) } }

pub type Predecessors = List<ValidEntry>
  where it.size <= 20 and Set.of(it).size == it.size, "must name at most 20 jobs, and none twice"

// One run of a batch job, which used `msu` of its partition's readings for all of its minutes.
pub data Job {
  partition: Name,
  start: Time,
  minutes: Minutes,
  msu: PositiveMsu,
  own_deadline: Time,            // a trial's is in `Outcome.deadlines`, and can be earlier
  after: Predecessors? = none,   // the jobs that have to finish before it starts
  not_before: Time? = none,      // when its input is ready
  max_msu: PositiveMsu? = none,  // the fastest that it can run
}
  where start < own_deadline, "the deadline must be after the start",
    (not_before else start) <= start,
    (max_msu else msu) >= msu

pub Job is store.Row { own_deadline as "deadline" }
pub Job is Json { own_deadline as "deadline" }

pub fn Job.intervals(self) -> Size { @minutes / minutes_per_interval }

pub fn Job.end(self) -> Time { @start.plus(@intervals()) }

pub data JobIndexes { partition: store.Index<Text> }

pub JobIndexes is store.Indexes<(Text, Text), Job> {
  fn add_keys(edit self, _key: (Text, Text), job: Job) { @partition.add(job.partition) }
}

// All of it belongs to one bank, so no row is private to a member.
pub data State {
  partitions: store.Table<Text, Partition> = store.Table(),
  products: store.Table<Text, Product> = store.Table(),
  readings: store.Table<(Text, time.Date), Day> = store.Table(),  // by partition and date

  // By the month that the job starts in, and its name.
  jobs: store.Table<(Text, Text), Job, store.InMemory, JobIndexes> = store.Table(),
  trials: store.Table<(Text, Text), Plan> = store.Table(),  // by month and name
}

pub State is store.Tables

pub const database = saved_state.Database<State>.new()

// The jobs that start in a month, with their names.
pub fn State.jobs_of(self, month: time.YearMonth) -> List<(Text, Job)> {
  claim every name: Text {
    every job: Job { result.has((name, job)) == @has_job(month, name, job) }
  }

  @jobs.all().under("{month}").to_list().map((((_, name), job)) => (name, job))
}

pub spec fn State.has_job(self, month: time.YearMonth, name: Text, job: Job) -> Bool {
  @jobs.row(("{month}", name)) == job
}

// The reading that's stored for an interval, which is counted as a `Time`'s is.
pub spec fn State.reading_at(self, partition: Str, interval: Int) -> Msu? {
  day = @readings.row((partition, time.date_of_epoch_day(interval.floor_div(288)))) else return none
  day.msu[interval.floor_mod(288)]
}

// Refuses a request whose `field` names a partition that doesn't exist.
pub fn State.check_partition(self, name: Str, field: Str) {
  if not @partitions.has(name) { fail error.with_field(no_such_partition(), field) }
}

pub fn no_such_partition() -> error.Error {
  error.conflict("there is no such partition", code: "unknown_partition")
}

pub State is saved_state.Stored {
  keeps_members = true

  fn rules(before: State, after: State, edit tx: Tx) {
    // A new table won't compile until it's listed here. Give it a role, a quota and any references.
    State { partitions: _, products: _, readings: _, jobs: _, trials: _ } = after

    kept_contracts = tx.keeps_rule(
      "only contract staff change contracts",
      tx.role == Role.contracts.number or after.has_same_contracts(before),
    )
    proved require kept_contracts

    kept_operations = tx.keeps_rule(
      "only operators change operations",
      tx.role == Role.operator.number or after.has_same_operations(before),
    )
    proved require kept_operations

    kept_references =
      tx.keeps_rule("rows refer to partitions that exist", after.has_partitions_of_new_rows(before))
    proved require kept_references

    kept_partitions =
      tx.keeps_rule("a partition that's in use stays", after.has_kept_used_partitions(before))
    proved require kept_partitions

    // Those two only look at the rows that changed. This is what they're for, said of every row.
    if not tx.skips_proof {
      proved require if before.has_no_orphans() { after.has_no_orphans() }
    }

    guard_quotas(before, after, edit tx)
  }
}

fn State.has_same_contracts(self, before: State) -> Bool {
  @partitions.all_changes(before.partitions, (_, _, _) => false)
    and @products.all_changes(before.products, (_, _, _) => false)
}

fn State.has_same_operations(self, before: State) -> Bool {
  @readings.all_changes(before.readings, (_, _, _) => false)
    and @jobs.all_changes(before.jobs, (_, _, _) => false)
    and @trials.all_changes(before.trials, (_, _, _) => false)
}

fn State.has_partitions_of_new_rows(self, before: State) -> Bool {
  @readings.all_changes(
    before.readings,
    ((name, _), _, day) => day is none or @partitions.has(name),
  )
    and @jobs.all_new_values(before.jobs, job => job.partition, name => @partitions.has(name))
    and @products.all_new_values(
      before.products,
      product => product.partitions,
      names => names.all(name => @partitions.has(name)),
    )
}

fn State.has_kept_used_partitions(self, before: State) -> Bool {
  @partitions.all_changes(
    before.partitions,
    (name, _, row) => row is not none or not @uses_partition(name),
  )
}

pub fn State.uses_partition(self, name: Str) -> Bool {
  @readings.count_under(name) > 0
    or @jobs.count_by(it => it.partition, name) > 0
    or @products.all().values().any(product => product.partitions.has(Name(name)))
}

// Every partition that a reading, a job or a product names exists.
spec fn State.has_no_orphans(self) -> Bool {
  (every key: (Text, time.Date) {
    if @readings.row(key) is not none { @partitions.has(key.0) }
  })
    and (every key: (Text, Text) {
      if @jobs.row(key) is some(job) { @partitions.has(job.partition) }
    })
    and every key: Text {
      if @products.row(key) is some(product) {
        every name in product.partitions { @partitions.has(name) }
      }
    }
}

pub proof fn new_state_has_no_orphans() { claim State {}.has_no_orphans() }

fn guard_quotas(before: State, after: State, edit tx: Tx) {
  tx.guard_rule(
    "the quota of partitions",
    after.partitions.size() <= 100,
    message: "There can be at most 100 partitions.",
  )

  tx.guard_rule(
    "the quota of products",
    after.products.size() <= 200,
    message: "There can be at most 200 products.",
  )

  tx.guard_rule(
    "the quota of readings",
    after.readings.size() <= 100_000,
    message: "There can be at most 100,000 days of readings, over all partitions.",
  )

  tx.guard_rule(
    "the quota of jobs",
    after.jobs.all_changes(
      before.jobs,
      ((month, _), _, _) => after.jobs.count_under(month) <= 10_000,
    ),
    message: "A month can have at most 10,000 jobs.",
  )

  tx.guard_rule(
    "the quota of trials",
    after.trials.all_changes(
      before.trials,
      ((month, _), _, _) => after.trials.count_under(month) <= 1_000,
    ),
    message: "A month can have at most 1,000 trials.",
  )
}
