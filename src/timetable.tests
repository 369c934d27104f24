import ./entries { ValidEntry }
import ./names { Name }
import ./plan { Plan }
import ./records { Records }
import ./samples { add_job, at, quiet_january }

const deadline = "2027-02-01T06:00"

// Each predecessor takes a day, and all end as the ledger starts. `after` isn't in order of name.
fn ledger_after_three_jobs() -> Records {
  var records = quiet_january()
  add_job(edit records, "ledger", "2027-01-06T00:00", 60, 1, deadline, ["c", "a", "b"])
  for name in ["b", "c", "a"] {
    add_job(edit records, name, "2027-01-05T00:00", 1440, 1, deadline)
  }

  records
}

fn ledger_in(records: Records, moves: [(Name, Text)], cap: Int = 100_000) -> JobTimes {
  plan = Plan {
    caps: Map.of_pairs([("prod", cap)]),
    moves: Map.of(moves, ((name, start)) => (name, at(start))),
  }

  list_jobs(Outcome(records, samples.february_after(records), plan))[0]
}

test "held_by is the predecessor that finished last, and ties go to the first entry" {
  records = ledger_after_three_jobs()
  (early, late) = ("2027-01-05T01:00", "2027-01-05T02:00")
  expect ledger_in(records, []).held_by is none
  expect ledger_in(records, [("a", early), ("b", late)]).held_by == "b"
  expect ledger_in(records, [("c", late), ("b", late)]).held_by == "b"
  expect ledger_in(records, [("ledger", early)]).held_by == "a"
  expect ledger_in(records, [], cap: 50).held_by == "a"
}

test "held_by gives a predecessor's entry as it was written, and ties go by that" {
  for (namesake, holder) in [("b", "2026-12/b"), ("1", "1")] {
    var records = quiet_january()
    add_job(edit records, "ledger", "2027-01-01T01:00", 60, 1, deadline, [
      ValidEntry(namesake),
      "2026-12/b",
    ])
    add_job(edit records, "b", "2026-12-31T23:00", 120, 1, deadline)
    add_job(edit records, namesake, "2027-01-01T00:00", 60, 1, deadline)
    expect ledger_in(records, [("ledger", "2027-01-01T00:00")]).held_by == Entry(holder)
  }
}

test "a job never starts if its predecessor finishes as the replay ends, and never counts as later" {
  var records = ledger_after_three_jobs()
  last_start = "2027-01-31T23:55"

  // After the month, the only room is in the last five minutes, and it's enough for one job.
  edit readings = records.readings.get("prod") else panic("prod exists")
  for edit reading in readings[records.period.position_of(at(last_start))..] { reading = 338 }
  readings[readings.size - 1] = 50

  at_the_end = ledger_in(records, [("a", last_start)], cap: 338)
  expect at_the_end.start is none and at_the_end.held_by == "a"

  // There's now room for all but the last of b's work.
  records.readings["prod"][records.period.size - 2] = 51
  expect ledger_in(records, [("a", last_start), ("b", last_start)], cap: 338).held_by == "b"
}
