import ./entries { ValidEntry }
import ./names { Name }
import ./plan { Shift }
import ./pricing { Tier }
import ./samples { add_job, at, end_readings, january_with_ledger, move, quiet_january }
import ./state { Product }
import ./usage { Msu }
import ./calendar { Time }

fn cap_prod(msu: Msu) -> Plan { Plan { caps: Map.of_pairs([("prod", msu)]) } }

fn report_on(january: Records, plan: Plan) -> Report {
  report(january, samples.february_after(january), plan)
}

test "a cap is recommended if the job ends at its deadline, and not if it's any lower" {
  records = january_with_ledger("2027-01-05T22:00", "2027-01-06T06:00")
  just_in_time = report_on(records, cap_prod(100))
  expect just_in_time.recommended and just_in_time.savings == 500
  expect just_in_time.work[1].largest_backlog == 50 * 240

  too_low = report_on(records, cap_prod(99))
  expect not too_low.recommended and too_low.objections == [:late_jobs] and too_low.savings == 510
  expect too_low.late_jobs == [
    LateJob {
      job: "ledger",
      partition: "prod",
      start: at("2027-01-05T22:00"),
      deadline: at("2027-01-06T06:00"),
      finish: at("2027-01-06T06:10"),
      was_already_late: false,
    },
  ]
}

test "a move saves money by separating two jobs, unless it then ends too late" {
  var records = january_with_ledger("2027-01-05T22:00", "2027-01-06T06:00")
  add_job(edit records, "cards", "2027-01-05T22:00", 240, 60, "2027-01-06T06:00")
  in_time = report_on(records, move("cards", "2027-01-06T02:00"))
  expect in_time.recommended and in_time.savings == 600
  expect report_on(records, move("cards", "2027-01-06T02:05")).objections == [:late_jobs]
}

test "a trial that saves nothing, or costs more, isn't recommended" {
  var records = january_with_ledger("2027-01-05T22:00", "2027-01-06T06:00")
  add_job(edit records, "cards", "2027-01-06T02:00", 240, 60, "2027-01-06T06:00")
  expect report_on(records, Plan {}).objections == [:no_savings]

  stacked = report_on(records, move("cards", "2027-01-05T22:00"))
  expect stacked.savings == -600 and not stacked.recommended
}

test "a cap can raise the peak, by delaying work into another partition's busy hours" {
  var records = january_with_ledger("2027-01-05T22:00", "2027-01-06T12:00")
  edit dev = records.readings.get("dev") else panic("dev exists")
  first = records.period.position_of(at("2027-01-06T02:00"))
  for edit reading in dev[first..first + 48] { reading = 150 }

  expect report_on(records, cap_prod(100)).savings == -500
}

test "a job that was already late counts against a trial" {
  var records = january_with_ledger("2027-01-05T22:00", "2027-01-06T06:00")
  add_job(edit records, "backup", "2027-01-10T01:00", 60, 1, "2027-01-10T01:30")
  reported = report_on(records, cap_prod(100))
  expect not reported.recommended
    and reported.late_jobs.map(late => late.was_already_late) == [true]
}

test "the month's last job may finish in the next month" {
  reported = report_on(january_with_ledger("2027-01-31T22:00", "2027-02-01T06:00"), cap_prod(100))
  expect reported.recommended and reported.work[1].ran_after_month == 50 * 120
}

test "cap_until is when the backlog last clears, and is none in a partition with no cap" {
  var records = january_with_ledger("2027-01-31T16:00", "2027-02-01T06:00")
  expect report_on(records, cap_prod(100)).work.map(work => work.cap_until)
    == [none, some(at("2027-02-01T00:00"))]
  expect report_on(records, cap_prod(99)).work[1].cap_until == at("2027-02-01T00:10")

  // A held job comes due after the first backlog has cleared, and makes another.
  add_job(edit records, "cards", "2027-01-31T20:00", 60, 98, "2027-02-01T06:00", ["ledger"])
  expect report_on(records, cap_prod(99)).work[1].cap_until == at("2027-02-01T02:10")
}

test "lowering the next month's estimate adds nothing to the savings" {
  records = january_with_ledger("2027-01-31T23:00", "2027-02-01T06:00")
  reported = report_on(records, move("ledger", "2027-01-20T00:00"))
  expect reported.next_month_cost == 0 and reported.savings == -750
}

test "one product's fall in the next month offsets another's rise" {
  var records = january_with_ledger("2027-01-31T22:00", "2027-02-01T06:00")
  records.products.push(("cics", Product { ..records.products[0].1, partitions: ["prod"] }))
  edit dev = records.readings.get("dev") else panic("dev exists")
  first = records.period.position_of(at("2027-02-01T02:00"))
  for edit reading in dev[first..first + 48] { reading = 200 }

  // zos's peak rises from 250 to 300, and cics's falls from 150 to 100.
  expect report_on(records, cap_prod(100)).next_month_cost == 0
}

// The jobs in `needing` are February's, each with its start and its one entry of `after`.
fn report_with_successors(january: Records, needing: [(Text, ValidEntry)]) -> Report {
  var february = samples.february_after(january)
  february.jobs = january.jobs.filter(((_, job)) => job.end() > at("2027-02-01T00:00"))
  for number, (start, entry) in needing {
    add_job(edit february, "load-{number}", start, 5, 1, "2027-03-01T00:00", [entry])
  }

  report(january, february, Plan {})
}

test "a job's deadline is the earliest of its own and its successors' starts in the next month" {
  records = january_with_ledger("2027-01-31T22:00", "2027-02-01T06:00")
  for (starts, slack) in [
    (["01T06:05", "28T23:55"], 240),
    (["01T05:00", "01T02:00"], 0),
    (["01T03:00", "01T05:00"], 60),
  ] {
    reported = report_with_successors(
      records,
      starts.map(start => ("2027-02-{start}", ValidEntry("2027-01/ledger"))),
    )
    expect reported.jobs[0].slack_minutes == slack and reported.late_jobs.is_empty()
  }

  late = report_with_successors(records, [("2027-02-01T01:55", "2027-01/ledger")]).late_jobs[0]
  expect late.deadline == at("2027-02-01T01:55") and late.was_already_late
}

test "a job from the month before keeps its deadline, even if the next month names its namesake" {
  var records = january_with_ledger("2026-12-31T22:00", "2027-03-01T00:00")
  add_job(edit records, "cards", "2027-01-31T23:00", 120, 1, "2027-03-01T00:00", ["ledger"])
  add_job(edit records, "ledger", "2027-01-20T00:00", 60, 1, "2027-03-01T00:00")
  before = report_with_successors(records, []).jobs
  after = report_with_successors(records, [("2027-02-01T00:00", "2027-01/ledger")]).jobs
  expect after[..2] == before[..2] and after[2].slack_minutes == 12 * 1440 - 60
}

test "a job from the night before the month can be made late" {
  reported = report_on(january_with_ledger("2026-12-31T22:00", "2027-01-01T03:55"), cap_prod(100))
  expect reported.late_jobs.map(late => late.finish) == [some(at("2027-01-01T04:00"))]
}

test "work is unfinished if the readings end first, and its job is late however far off its deadline" {
  var records = january_with_ledger("2027-01-05T22:00", "2999-01-01T00:00")
  end_readings(edit records, "2027-01-06T03:00")
  reported = report_on(records, cap_prod(100))
  expect reported.objections == [:late_jobs, :unfinished_work]
  expect reported.work[1].unfinished == 50 * 180 and reported.late_jobs[0].finish is none
}

test "a cap of nothing saves the most, and isn't recommended even with no jobs to be late" {
  reported = report_on(quiet_january(), cap_prod(0))
  expect reported.savings > 0 and reported.objections == [:unfinished_work, :long_wait]
  expect reported.work[1].unfinished == reported.work[1].recorded
}

fn remove_dev_reading(edit records: Records, time: Str) {
  edit dev = records.readings.get("dev") else panic("dev exists")
  dev[records.period.position_of(at(time))] = none
}

test "a gap is an objection just while a cap's delayed work runs, even after the month" {
  for (gap, is_objection) in [
    ("2027-02-01T01:55", false),
    ("2027-02-01T02:00", true),
    ("2027-02-01T05:55", true),
    ("2027-02-01T06:00", false),
  ] {
    var records = january_with_ledger("2027-01-31T22:00", "2027-02-01T06:00")
    remove_dev_reading(edit records, gap)
    expect report_on(records, cap_prod(100)).objections.has(:missing_readings) == is_objection
  }
}

test "a gap in a partition that shares no product is no objection" {
  var records = january_with_ledger("2027-01-05T22:00", "2027-01-06T06:00")
  remove_dev_reading(edit records, "2027-01-06T03:00")
  expect report_on(records, cap_prod(100)).objections == [:missing_readings]

  zos = records.products[0].1
  records.products = [
    ("cics", Product { ..zos, partitions: ["prod"] }),
    ("tools", Product { ..zos, partitions: ["dev"] }),
  ]

  expect report_on(records, cap_prod(100)).recommended
}

test "the objections are listed in one order" {
  var records = january_with_ledger("2027-01-05T22:00", "2027-01-06T02:00")
  remove_dev_reading(edit records, "2027-01-10T12:00")
  records.products = [
    ("free", Product { ..records.products[0].1, tiers: [Tier { from_msu: 1, price_per_msu: 0 }] }),
  ]

  var plan = move("ledger", "2027-01-10T12:00")
  plan.caps["dev"] = 0
  expect report_on(records, plan).objections
    == [:late_jobs, :unfinished_work, :no_savings, :missing_readings, :long_wait]
}

type SmallCap = Int where 0 <= it <= 160
type Hours = Int where 1 <= it <= 744

test "the reported work adds up" (
  cap: SmallCap,
  hours_before_month_end: Hours,
  are_readings_cut: Bool,
) {
  var records = january_with_ledger("2026-12-31T22:00", "2027-01-01T06:00")
  add_job(edit records, "cards", "2027-01-31T23:00", 120, 70, "2027-02-01T06:00")
  if are_readings_cut { end_readings(edit records, "2027-02-01T02:00") }

  var plan = cap_prod(cap)
  plan.moves["cards"] = at("2027-02-01T00:00").plus(-12 * hours_before_month_end)
  for work in report_on(records, plan).work {
    expect work.recorded == work.ran_in_month + work.ran_after_month + work.unfinished
  }
}

// Each day's runs are named for it, as in run-15-0. Two of the days are at the month's ends.
table RunDay | day: Str {
  first      | "01"
  middle     | "15"
  last       | "31"
}

type Hour = Int where 0 <= it <= 23
type ShiftHours = Int where -24 <= it <= 24
type PrefixSize = Int where 3 <= it <= 8

// `shift` is for a prefix of this run's name, so it may match others too.
data DailyRun {
  day: RunDay,
  hour: Hour,
  hours_ready: Hour?,
  is_moved: Bool,
  shift: (PrefixSize, ShiftHours),
}

test "shifting jobs gives the same report as moving each one that can be moved there" (
  runs: [DailyRun; 4],
  cap: SmallCap?,
) {
  var records = quiet_january()
  var shifts = Map<Name, Shift>()
  var moves = Map<Name, Time>()
  add_job(edit records, "run-01-0", "2026-12-31T23:00", 120, 30, "2027-01-01T06:00")
  for number, run in runs {
    (name, start) =
      ("run-{run.day.day}-{number}", "2027-01-{run.day.day}T{run.hour.zero_pad(2)}:00")
    add_job(edit records, name, start, 120, 60, "2027-01-{run.day.day}T23:55")
    records.jobs[number + 1].1.not_before =
      run.hours_ready.map(hours => at(start).plus(-12 * hours))
    shifts[name[..run.shift.0]] = 60 * run.shift.1
    if run.is_moved { moves[name] = at(start).plus(1) }
  }

  for gap in ["2027-01-14T20:00", "2027-01-16T03:55"] {
    records.readings["prod"][records.period.position_of(at(gap))] = none
  }

  var by_shifts = Plan { moves, shifts }
  if cap is some(msu) { by_shifts.caps["prod"] = msu }

  var by_moves = Plan { ..by_shifts, shifts: Map() }, refused = List<Text>()
  for (name, job) in records.jobs[1..] {
    if moves.has(name) { continue }

    var prefix = name[..]
    while not shifts.has(prefix) { prefix = prefix[..prefix.size - 1] }

    var tried = copy by_moves
    tried.moves[name] = job.start.plus(shifts[prefix] / 5)
    _ = tried.try_on(records) catch _ {
      refused.push(name)
      continue
    }

    by_moves = tried
  }

  expect report_on(records, by_shifts)
    == Report { ..report_on(records, by_moves), not_shifted: refused.sorted() }
}
