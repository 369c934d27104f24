// Trials whose effects reach from January into February.
import server/scenarios { Reply, kill, start }
import ./scenes { Bank, expect_bad_predecessor, local, move, timetable, trial, with_january }

with scenarios

const february = "/months/2027-02/trials/idea"

// February has its own peak, and a load in its first hour.
fn set_up_last_extract(bank: Bank) {
  bank.add_extract(31, :next_morning)
  _ = bank.submit_levels("prod", "2027-02-02T10:00", 4, [150])
  _ = bank.submit_levels("prod", "2027-02-01T00:00", 1, [60])
}

fn add_load(bank: Bank, entry: Str) -> Reply {
  bank.add_job("load-01", "2027-02-01T00:00", 60, 10, "2027-02-01T01:00", after: [entry])
}

test "a job is late if it finishes after the start of next month's job that needs it" {
  with_january(bank => {
    set_up_last_extract(bank)
    expect add_load(bank, "2027-01/extract-31").status() == 204

    just_in_time = bank.try_shifts([("extract-", 660)])
    expect just_in_time.json_at("recommended") == "true"

    late = bank.try_shifts([("extract-", 750)])
    expect late.json_at("savings") == "3000.00" and late.json_at("objections") == `["late_jobs"]`
    expect late.text_at("late_jobs.0.job") == "extract-31"
    expect late.text_at("late_jobs.0.deadline") == local("2027-02-01T00:00")
    expect late.text_at("late_jobs.0.finish") == local("2027-02-01T01:30")
    expect late.json_at("late_jobs.0.was_already_late") == "false"
    expect timetable(late) == ["extract-31: 31T23:30 to 01T01:30, slack -90"]
    expect timetable(just_in_time) == ["extract-31: 31T22:00 to 01T00:00, slack 0"]

    kill()
    start([])
    expect bank.otto.get("{trial}/report").body == late.body
    expect bank.try_shifts([("extract-", 660)]).body == just_in_time.body
    expect bank.otto.get("/months/2027-01/jobs").text_at("jobs.extract-31.deadline")
      == local("2027-02-01T08:00")
    expect bank.otto.get("/months/2027-02/jobs").json_at("jobs.load-01.after")
      == `["2027-01/extract-31"]`
  })
}

test "an entry that names no job of the month before has no effect on that month" {
  with_january(bank => {
    set_up_last_extract(bank)
    alone = bank.try_shifts([("extract-", 750)])
    expect alone.json_at("recommended") == "true"

    for entry in ["2026-12/extract-31", "2027-02/extract-31", "2027-01/"] {
      expect add_load(bank, entry).status() == 400
    }

    expect bank.otto.get("/months/2027-02/jobs").json_at("jobs") == `{}`

    for entry in ["2027-01/nothing", "extract-31"] {
      expect add_load(bank, entry).status() == 204
      expect bank.try_shifts([("extract-", 750)]).body == alone.body

      expect_bad_predecessor(bank.otto.put(february, `{}`), "load-01", entry)
    }
  })
}

test "a predecessor that ended in the month before holds nothing, and isn't listed" {
  with_january(bank => {
    set_up_last_extract(bank)
    _ = add_load(bank, "2027-01/extract-31")
    _ = bank.try_shifts([("extract-", 750)])
    reply = bank.otto.put(february, `{}`)
    expect timetable(reply) == ["load-01: 01T00:00 to 01T01:00, slack 0"]

    kill()
    start([])
    expect bank.otto.get("{february}/report").body == reply.body

    // It may have ended weeks ago, or just at midnight.
    for start in ["2027-01-01T00:00", "2027-01-31T22:00"] {
      _ = bank.add_job("extract-31", start, 120, 1, "2027-02-01T08:00")
      expect bank.otto.get("{february}/report").body == reply.body
    }

    _ = bank.add_job("extract-31", "2027-01-31T22:05", 120, 1, "2027-02-01T08:00")
    expect_bad_predecessor(bank.otto.get("{february}/report"), "load-01", "2027-01/extract-31")

    _ = bank.otto.delete("/months/2027-01/jobs/extract-31")
    expect_bad_predecessor(bank.otto.get("{february}/report"), "load-01", "2027-01/extract-31")
  })
}

// close uses 100 from 23:00 on 31 January to 01:00, and then the load uses 10 for an hour.
fn set_up_close(bank: Bank) {
  _ = bank.submit_levels("prod", "2027-01-31T23:00", 1, [150, 150, 60])
  _ = bank.add_job("close", "2027-01-31T23:00", 120, 100, "2027-02-01T08:00")
  _ = bank.add_job("load-01", "2027-02-01T01:00", 60, 10, "2027-02-01T03:00", after: [
    "2027-01/close",
  ])
}

test "a predecessor that runs into the month holds its successor, and keeps its own deadline" {
  with_january(bank => {
    set_up_close(bank)
    in_time = bank.otto.put(february, `{"caps":{"prod":100}}`)
    expect in_time.json_at("late_jobs") == `[]`
    expect timetable(in_time) == [
      "close: 31T23:00 to 01T02:00, slack 360",
      "load-01: 01T02:00 to 01T03:00, slack 0, held by 2027-01/close",
    ]

    late = bank.otto.put(february, `{"caps":{"prod":90}}`)
    expect late.json_at("objections") == `["late_jobs"]`
    expect timetable(late)[1] == "load-01: 01T02:30 to 01T03:30, slack -30, held by 2027-01/close"

    moved = bank.otto.put(february, move("load-01", "2027-02-01T00:00"))
    expect timetable(moved)[1] == "load-01: 01T01:00 to 01T02:00, slack 60, held by 2027-01/close"
  })
}

test "a plan can't move or shift a predecessor from the month before" {
  with_january(bank => {
    set_up_close(bank)
    expect bank.otto.put(february, move("2027-01/close", "2027-02-01T00:00")).status() == 400
    for plan in [
      move("close", "2027-02-01T00:00"),
      `{"shifts":{"close":5}}`,
      `{"shifts":{"2027-01":5}}`,
    ] {
      expect bank.otto.put(february, plan).text_at("error") == "unknown_job"
    }
  })
}

test "a report says how long its saving needs the cap to stay on" {
  with_january(bank => {
    _ = bank.submit_levels("prod", "2027-01-31T16:00", 4, [150])
    _ = bank.add_job("close", "2027-01-31T16:00", 240, 100, "2027-02-01T08:00", max_msu: 100)

    capped =
      bank.otto.put(trial, `{"caps":{"prod":100},"moves":{"close":"2027-01-31T23:55:00-03:00"}}`)
    expect capped.json_at("savings") == "4800.00" and capped.json_at("recommended") == "true"
    expect capped.text_at("work.0.cap_until") == "2027-02-01T07:55:00-03:00"

    uncapped = bank.otto.put(trial, move("close", "2027-01-31T23:55"))
    expect uncapped.json_at("savings") == "-300.00"
    expect uncapped.json_at("work.0.cap_until") == "null"
  })
}

test "a cap is needed until the month's end at least, and until the replay's end at most" {
  with_january(bank => {
    _ = bank.submit_levels("prod", "2027-01-05T10:00", 4, [120])
    for (cap, until) in [(120, "02-01T00:00"), (113, "02-01T00:00"), (0, "02-03T00:00")] {
      reply = bank.try_cap(cap)
      expect reply.text_at("work.0.cap_until") == local("2027-{until}")
    }

    _ = bank.submit_levels("prod", "2027-01-05T10:00", 4, [50])
    _ = bank.submit_levels("prod", "2027-01-31T20:00", 28, [120])
    reply = bank.try_cap(113)
    expect reply.json_at("savings") == "700.00" and reply.json_at("recommended") == "true"
    expect reply.text_at("work.0.cap_until") == local("2027-02-02T00:30")
  })
}

test "a report lists the gaps in the next month's readings, on which its cost there depends" {
  with_january(bank => {
    for date in ["2027-02-01", "2027-02-02"] {
      _ = bank.otto.delete("/partitions/prod/readings/{date}")
    }

    for day in 1..=31 { bank.add_extract(day, :next_morning) }

    unread = bank.try_shifts([("extract-", 660)])
    expect unread.json_at("next_month_cost") == "3000.00"
    expect unread.json_at("objections") == `["no_savings"]` and unread.json_at("gaps") == `[]`
    expect unread.json_at("next_month_gaps")
      == `[{"partition":"prod","missing_minutes":40320,"first_missing":"2027-02-01T00:00:00-03:00"}]`

    _ = bank.submit_levels("prod", "2027-02-01T00:00", 24, [50])
    _ = bank.submit_levels("prod", "2027-02-01T10:00", 4, [150])
    begun = bank.otto.get("{trial}/report")
    expect begun.json_at("savings") == "3000.00" and begun.json_at("recommended") == "true"
    expect begun.json_at("next_month_gaps")
      == `[{"partition":"prod","missing_minutes":38880,"first_missing":"2027-02-02T00:00:00-03:00"}]`

    _ = bank.submit_levels("prod", "2027-02-02T00:00", 27 * 24, [50])
    expect bank.otto.get("{trial}/report").json_at("next_month_gaps") == `[]`
  })
}
