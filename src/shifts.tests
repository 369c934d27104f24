// Trials that shift every run of a daily job.
import json
import server/scenarios { Reply, kill, start }
import ./scenes { Bank, expect_conflict, timetable, trial, with_january }

with scenarios

// prod uses 50, or 150 from 10:00 to 14:00 on the three days that have an extract.
fn set_up_extracts(bank: Bank) {
  for day in 5..=7 { bank.add_extract(day) }
}

fn expect_unmatched(reply: Reply, prefix: Str) {
  expect_conflict(reply, "unknown_job", "shifts.{prefix}")
}

test "a bad shift is refused, and its plan isn't stored" {
  with_january(bank => {
    set_up_extracts(bank)
    for minutes in [7, -7, 1445, -1445] {
      expect bank.try_shifts([("extract-", minutes)]).status() == 400
    }

    for prefix in ["", "Extract-", "extract-*", "e".repeat(65)] {
      expect bank.try_shifts([(prefix, 60)]).status() == 400
    }

    expect bank.try_shifts(List.filled_by(101, number => ("job-{number}", 60))).status() == 400
    expect_unmatched(bank.try_shifts([("tract", 60)]), "tract")
    expect_unmatched(bank.try_shifts([("extract-", 60), ("extract-050", 60)]), "extract-050")
    expect bank.otto.get(trial).status() == 404
  })
}

test "a plan may have from none to 100 prefixes, of up to a day each way" {
  with_january(bank => {
    set_up_extracts(bank)
    expect bank.otto.put(trial, `{}`).status() == 200
    expect bank.otto.get(trial).json_at("shifts") == `{}`

    var shifts = List<(Text, Int)>()
    for (letter, minutes) in [("b", 1440), ("a", -1440)] {
      _ = bank.add_job(letter.repeat(64), "2027-01-10T11:00", 5, 1, "2027-01-12T00:00")
      for size in 15..=64 { shifts.push((letter.repeat(size), minutes)) }
    }

    expect shifts.size == 100 and bank.try_shifts(shifts).status() == 200
    expect bank.otto.get(trial).json_at("shifts") == json.encode(Map.of_pairs(shifts))
  })
}

test "a prefix has to match one of the month's own jobs, in every report" {
  with_january(bank => {
    set_up_extracts(bank)
    _ = bank.add_job("close-31", "2026-12-31T23:00", 120, 10, "2027-01-01T08:00")
    expect_unmatched(bank.try_shifts([("close-", 60)]), "close-")

    _ = bank.add_job("close-01", "2027-01-01T23:00", 120, 10, "2027-01-02T08:00")
    expect bank.try_shifts([("close-", 60)]).status() == 200

    _ = bank.otto.delete("/months/2027-01/jobs/close-01")
    expect_unmatched(bank.otto.get("{trial}/report"), "close-")
    expect bank.otto.get(trial).status() == 200
  })
}

test "a shift takes every run out of the peak" {
  with_january(bank => {
    set_up_extracts(bank)
    for (minutes, from, to, slack, objections) in [
      (360, "17:00", "19:00", 60, `[]`),
      (-300, "06:00", "08:00", 720, `[]`),
      (480, "19:00", "21:00", -60, `["late_jobs"]`),
    ] {
      reply = bank.try_shifts([("extract-", minutes)])
      expect reply.json_at("recorded.total") == "18000.00" and reply.json_at("savings") == "3000.00"
      expect reply.json_at("objections") == objections
      expect reply.json_at("recommended") == "{slack >= 0}"
      expect reply.json_at("not_shifted") == `[]`
      expect timetable(reply)
        == ["05", "06", "07"].map(day => "extract-{day}: {day}T{from} to {day}T{to}, slack {slack}")
    }
  })
}

test "a job takes its move, or else its longest prefix's shift, in whatever order they're sent" {
  with_january(bank => {
    set_up_extracts(bank)
    for shifts in [
      `{"extract-":360,"extract-06":0}`,
      `{"extract-06":0,"extract-":360}`,
      `{"e":5,"extract-06":0,"extract-":360,"extract-07":5,"ex":5}`,
    ] {
      moves = `{"extract-07":"2027-01-07T15:00:00-03:00"}`
      reply = bank.otto.put(trial, "\{\"shifts\":{shifts},\"moves\":{moves}}")
      expect reply.json_at("savings") == "0.00" and reply.json_at("not_shifted") == `[]`
      expect timetable(reply) == [
        "extract-05: 05T17:00 to 05T19:00, slack 60",
        "extract-06: 06T11:00 to 06T13:00, slack 420",
        "extract-07: 07T15:00 to 07T17:00, slack 180",
      ]
    }
  })
}

test "a run that would leave the month or land on a missing reading stays, and the rest are shifted" {
  with_january(bank => {
    set_up_extracts(bank)

    // 20 January has every reading but the one for 18:55.
    _ = bank.otto.delete("/partitions/prod/readings/2027-01-20")
    _ = bank.submit("prod", "2027-01-20T00:00", 5, List.filled(19 * 12 - 1, 50))
    _ = bank.submit_levels("prod", "2027-01-20T19:00", 5, [50])
    bank.add_extract(20, other_use: 50)
    for (name, from, deadline) in [
      ("extract-31", "2027-01-31T18:00", "2027-02-01T08:00"),
      ("extract-dec", "2026-12-31T23:00", "2027-01-01T08:00"),
    ] {
      _ = bank.submit_levels("prod", from, 2, [110])
      _ = bank.add_job(name, from, 120, 60, deadline)
    }

    reply = bank.try_shifts([("extract-", 360)])
    expect reply.json_at("savings") == "3000.00" and reply.json_at("recommended") == "true"
    expect reply.json_at("not_shifted") == `["extract-20","extract-31"]`
    expect timetable(reply) == [
      "extract-dec: 31T23:00 to 01T01:00, slack 420",
      "extract-05: 05T17:00 to 05T19:00, slack 60",
      "extract-06: 06T17:00 to 06T19:00, slack 60",
      "extract-07: 07T17:00 to 07T19:00, slack 60",
      "extract-20: 20T11:00 to 20T13:00, slack 420",
      "extract-31: 31T18:00 to 31T20:00, slack 720",
    ]
  })
}

test "a run isn't shifted to before its input is ready" {
  with_january(bank => {
    set_up_extracts(bank)
    bank.add_extract(5, not_before: "2027-01-05T06:00")
    bank.add_extract(6, not_before: "2027-01-06T06:05")

    // The shorter prefix would suit extract-06, and isn't tried.
    reply = bank.try_shifts([("extract-", -300), ("ex", 360)])
    expect reply.json_at("objections") == `["no_savings"]`
    expect reply.json_at("not_shifted") == `["extract-06"]`
    expect timetable(reply) == [
      "extract-05: 05T06:00 to 05T08:00, slack 720",
      "extract-06: 06T11:00 to 06T13:00, slack 420",
      "extract-07: 07T06:00 to 07T08:00, slack 720",
    ]
  })
}

test "a shifted job holds its successor" {
  with_january(bank => {
    set_up_extracts(bank)
    _ = bank.submit_levels("prod", "2027-01-05T15:00", 2, [60])
    _ = bank.add_job("load-05", "2027-01-05T15:00", 120, 10, "2027-01-05T20:00", after: [
      "extract-05",
    ])

    reply = bank.try_shifts([("extract-", 360)])
    expect timetable(reply)[3] == "load-05: 05T19:00 to 05T21:00, slack -60, held by extract-05"
    expect reply.json_at("objections") == `["late_jobs"]`

    // Being held isn't a failure to be shifted.
    held = bank.try_shifts([("load-", -180)])
    expect timetable(held)[3] == "load-05: 05T13:00 to 05T15:00, slack 300, held by extract-05"
    expect held.json_at("not_shifted") == `[]`
  })
}

test "a stored shift outlasts a restart, and takes in runs that were stored after it" {
  with_january(bank => {
    set_up_extracts(bank)
    expect bank.try_shifts([("extract-", 360)]).status() == 200
    bank.add_extract(8, other_use: 50)

    kill()
    start([])
    plan = bank.otto.get(trial)
    expect plan.json_at("shifts") == `{"extract-":360}` and plan.json_at("moves") == `{}`
    expect timetable(bank.otto.get("{trial}/report"))[3]
      == "extract-08: 08T17:00 to 08T19:00, slack 60"
  })
}
