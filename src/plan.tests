import ./samples { add_job, end_readings, january_with_ledger, move, quiet_january }

test "an empty plan runs everything as it was recorded" {
  records = january_with_ledger("2027-01-05T22:00", "2027-01-06T06:00")
  for partition, replayed in Plan {}.try_on(records).partitions {
    expect records.usage().get(partition) == replayed.used
  }
}

test "a plan has to fit the records" {
  var records = january_with_ledger("2027-01-05T22:00", "2027-01-06T06:00")
  end_readings(edit records, "2027-01-20T00:00")
  expect Plan { caps: Map.of_pairs([("typo", 5)]) }.try_on(records) fails :unknown_partition("typo")
  expect move("typo", "2027-01-06T00:00").try_on(records) fails :unknown_job("typo")
  expect move("ledger", "2026-12-31T23:55").try_on(records) fails :moved_out_of_month("ledger")
  expect move("ledger", "2027-02-01T00:00").try_on(records) fails :moved_out_of_month("ledger")
  expect move("ledger", "2027-01-19T20:05").try_on(records) fails :moved_into_gap("ledger")
  expect move("ledger", "2027-01-19T20:00").try_on(records).partitions.size == 2

  end_readings(edit records, "2027-01-06T01:55")
  expect Plan {}.try_on(records) fails :jobs_exceed_reading("prod", _)
}

test "a job from the month before can't be moved, even by a namesake's move" {
  var records = quiet_january()
  add_job(edit records, "ledger", "2026-12-31T23:00", 120, 100, "2027-01-01T06:00")
  plan = move("ledger", "2027-01-10T00:00")
  expect plan.try_on(records) fails :unknown_job("ledger")

  run = plan.run_of("ledger", records.jobs[0].1, [], records)
  expect run.planned_start == run.recorded_start
}

fn shift(prefix: Name, minutes: Shift) -> Plan {
  Plan { shifts: Map.of_pairs([(prefix, minutes)]) }
}

test "a shift reaches the month's first and last five minutes, and no further" {
  var records = quiet_january()
  add_job(edit records, "run-31", "2027-01-31T12:00", 1440, 10, "2027-02-03T00:00")
  add_job(edit records, "run-01", "2027-01-01T12:00", 1440, 10, "2027-02-03T00:00")
  expect shift("run-", each(-720, 715)).not_shifted(records).is_empty()
  expect shift("run-", -725).not_shifted(records) == ["run-01"]
  expect shift("run-", 720).not_shifted(records) == ["run-31"]
}
