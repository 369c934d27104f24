// Trials of chains that cross from one month into the next.
import json
import server/scenarios { Reply, kill, start }
import ./scenes {
  Bank, expect_bad_predecessor, local, move, timetable, trial, with_bank, with_january, work_figure,
}
import ./turns { JobName, Length, Turn }

with scenarios

const february = "/months/2027-02/trials/idea"
const morning = "2027-01-06T06:00"

// February has its own peak, and a load in its first hour.
fn set_up_last_extract(bank: Bank) {
  bank.add_extract(31, :next_morning)
  _ = bank.submit_levels("prod", "2027-02-02T10:00", 4, [150])
  _ = bank.submit_levels("prod", "2027-02-01T00:00", 1, [60])
}

fn add_load(bank: Bank, entry: Str) -> Reply {
  bank.add_job("load-01", "2027-02-01T00:00", 60, 10, "2027-02-01T01:00", after: [entry])
}

test "a job is late if it finishes after the start of next month's job that needs it" {
  with_january(bank => {
    set_up_last_extract(bank)
    expect add_load(bank, "2027-01/extract-31").status() == 204

    just_in_time = bank.try_shifts([("extract-", 660)])
    expect just_in_time.json_at("recommended") == "true"

    late = bank.try_shifts([("extract-", 750)])
    expect late.json_at("savings") == "3000.00" and late.json_at("objections") == `["late_jobs"]`
    expect late.text_at("late_jobs.0.job") == "extract-31"
    expect late.text_at("late_jobs.0.deadline") == local("2027-02-01T00:00")
    expect late.text_at("late_jobs.0.finish") == local("2027-02-01T01:30")
    expect late.json_at("late_jobs.0.was_already_late") == "false"
    expect timetable(late) == ["extract-31: 31T23:30 to 01T01:30, slack -90"]
    expect timetable(just_in_time) == ["extract-31: 31T22:00 to 01T00:00, slack 0"]

    kill()
    start([])
    expect bank.otto.get("{trial}/report").body == late.body
    expect bank.try_shifts([("extract-", 660)]).body == just_in_time.body
    expect bank.otto.get("/months/2027-01/jobs").text_at("jobs.extract-31.deadline")
      == local("2027-02-01T08:00")
    expect bank.otto.get("/months/2027-02/jobs").json_at("jobs.load-01.after")
      == `["2027-01/extract-31"]`
  })
}

test "next month's job brings forward the deadline of the job that it names, and of no earlier one" {
  with_january(bank => {
    deadline = "2027-02-01T08:00"
    _ = bank.submit_levels("prod", "2027-01-31T20:00", 1, [150, 150, 150, 150, 60])
    _ = bank.add_job("post", "2027-01-31T20:00", 120, 100, deadline)
    _ = bank.add_job("close", "2027-01-31T22:00", 120, 100, deadline, after: ["post"])
    _ = add_load(bank, "2027-01/close")

    needed = bank.otto.put(trial, move("post", "2027-01-31T20:30"))
    expect timetable(needed) == [
      "close: 31T22:30 to 01T00:30, slack -30, held by post",
      "post: 31T20:30 to 31T22:30, slack 570",
    ]

    expect needed.int_at("late_jobs.size") == 1 and needed.text_at("late_jobs.0.job") == "close"
    expect needed.text_at("late_jobs.0.deadline") == local("2027-02-01T00:00")

    expect bank.otto.delete("/months/2027-02/jobs/load-01").status() == 204
    alone = bank.otto.get("{trial}/report")
    expect alone.json_at("late_jobs") == `[]`
    expect timetable(alone)[0] == "close: 31T22:30 to 01T00:30, slack 450, held by post"
  })
}

test "an entry that names no job of the month before has no effect on that month" {
  with_january(bank => {
    set_up_last_extract(bank)
    alone = bank.try_shifts([("extract-", 750)])
    expect alone.json_at("recommended") == "true"

    for entry in ["2026-12/extract-31", "2027-02/extract-31", "2027-01/"] {
      expect add_load(bank, entry).status() == 400
    }

    expect bank.otto.get("/months/2027-02/jobs").json_at("jobs") == `{}`

    for entry in ["2027-01/nothing", "extract-31"] {
      expect add_load(bank, entry).status() == 204
      expect bank.try_shifts([("extract-", 750)]).body == alone.body

      expect_bad_predecessor(bank.otto.put(february, `{}`), "load-01", entry)
    }
  })
}

test "a predecessor that ended in the month before holds nothing, and isn't listed" {
  with_january(bank => {
    set_up_last_extract(bank)
    _ = add_load(bank, "2027-01/extract-31")
    _ = bank.try_shifts([("extract-", 750)])
    reply = bank.otto.put(february, `{}`)
    expect timetable(reply) == ["load-01: 01T00:00 to 01T01:00, slack 0"]

    kill()
    start([])
    expect bank.otto.get("{february}/report").body == reply.body

    // It may have ended weeks ago, or just at midnight.
    for start in ["2027-01-01T00:00", "2027-01-31T22:00"] {
      _ = bank.add_job("extract-31", start, 120, 1, "2027-02-01T08:00")
      expect bank.otto.get("{february}/report").body == reply.body
    }

    _ = bank.add_job("extract-31", "2027-01-31T22:05", 120, 1, "2027-02-01T08:00")
    expect_bad_predecessor(bank.otto.get("{february}/report"), "load-01", "2027-01/extract-31")

    _ = bank.otto.delete("/months/2027-01/jobs/extract-31")
    expect_bad_predecessor(bank.otto.get("{february}/report"), "load-01", "2027-01/extract-31")
  })
}

// close uses 100 from 23:00 on 31 January to 01:00, and then the load uses 10 for an hour.
fn set_up_close(bank: Bank) {
  _ = bank.submit_levels("prod", "2027-01-31T23:00", 1, [150, 150, 60])
  _ = bank.add_job("close", "2027-01-31T23:00", 120, 100, "2027-02-01T08:00")
  _ = bank.add_job("load-01", "2027-02-01T01:00", 60, 10, "2027-02-01T03:00", after: [
    "2027-01/close",
  ])
}

test "a predecessor that runs into the month holds its successor, and keeps its own deadline" {
  with_january(bank => {
    set_up_close(bank)
    in_time = bank.otto.put(february, `{"caps":{"prod":100}}`)
    expect in_time.json_at("late_jobs") == `[]`
    expect timetable(in_time) == [
      "close: 31T23:00 to 01T02:00, slack 360",
      "load-01: 01T02:00 to 01T03:00, slack 0, held by 2027-01/close",
    ]

    late = bank.otto.put(february, `{"caps":{"prod":90}}`)
    expect late.json_at("objections") == `["late_jobs"]`
    expect timetable(late)[1] == "load-01: 01T02:30 to 01T03:30, slack -30, held by 2027-01/close"

    moved = bank.otto.put(february, move("load-01", "2027-02-01T00:00"))
    expect timetable(moved)[1] == "load-01: 01T01:00 to 01T02:00, slack 60, held by 2027-01/close"
  })
}

test "a plan can't move or shift a predecessor from the month before" {
  with_january(bank => {
    set_up_close(bank)
    expect bank.otto.put(february, move("2027-01/close", "2027-02-01T00:00")).status() == 400
    for plan in [
      move("close", "2027-02-01T00:00"),
      `{"shifts":{"close":5}}`,
      `{"shifts":{"2027-01":5}}`,
    ] {
      expect bank.otto.put(february, plan).text_at("error") == "unknown_job"
    }
  })
}

test "a plain name isn't a job from the month before, whose own predecessors aren't looked for" {
  with_january(bank => {
    _ = bank.add_job("close", "2026-12-31T23:00", 120, 10, morning, after: ["deleted"])
    expect bank.otto.put(trial, `{}`).status() == 200

    _ = bank.add_job("notices", "2027-01-01T03:00", 60, 10, morning, after: ["close"])
    expect_bad_predecessor(bank.otto.put(trial, `{}`), "notices", "close")

    _ = bank.add_job("close", "2027-01-01T02:00", 60, 10, morning)
    expect bank.otto.put(trial, `{}`).status() == 200
  })
}

test "a job from the month before is listed first, and keeps only its max_msu" {
  with_january(bank => {
    _ = bank.submit_levels("prod", "2027-01-01T00:00", 1, [110])
    _ = bank.add_job("post", "2026-12-31T23:00", 120, 10, morning, after: ["close"], max_msu: 10)
    _ = bank.add_job("close", "2027-01-02T00:00", 60, 10, morning)
    expect timetable(bank.try_cap(100))
      == ["post: 31T23:00 to 01T02:00, slack 7440", "close: 02T00:00 to 02T01:00, slack 6060"]
  })
}

test "a job that's held past the month's end adds to the next month's cost" {
  with_january(bank => {
    bank.add_partition("dev")
    deadline = "2027-02-01T08:00"
    _ = bank.submit_levels("prod", "2027-01-31T16:00", 4, [150])
    _ = bank.add_job("close", "2027-01-31T16:00", 120, 100, deadline)
    _ = bank.add_job("notices", "2027-01-31T18:00", 120, 100, deadline, after: ["close"])

    reply = bank.otto.put(trial, move("close", "2027-01-31T23:00"))
    expect timetable(reply)[1] == "notices: 01T01:00 to 01T03:00, slack 300, held by close"
    expect work_figure(reply, "prod", "ran_after_month") == "18000"
    expect reply.json_at("recorded.total") == "15000.00"
      and reply.json_at("trial.total") == "7500.00"
    expect reply.json_at("next_month_cost") == "10000.00" and reply.json_at("savings") == "-2500.00"
  })
}

table EarlierStart | step: Int {
  weeks_before     | -27 * 288
  hour_before      | -12
  just_before      | -1
}

table LaterStart | step: Int {
  midnight       | 0
  just_after     | 1
  hour_after     | 12
  next_day       | 300
}

// Each month has a job of each name. `needs` says which of the earlier month's the later one names.
data Namesakes {
  start: EarlierStart,
  moved_to: EarlierStart,
  length: Length,
  later_start: LaterStart,
  later_moved_to: LaterStart,
  needs: [Bool; 2],
}

test "both months' trials keep to the chains between them" (turn: Turn, pairs: [Namesakes; 2]) {
  set_time_limit(120s)
  with_bank(bank => {
    _ = bank.submit_levels("prod", turn.clock(-27 * 288), 30 * 24, [10])

    deadline = 24
    var earlier_moves = Map<Text, Text>(), later_moves = Map<Text, Text>()
    for number, pair in pairs {
      name = JobName.all[number].name
      var after = List<Text>()
      for other, is_needed in pair.needs {
        if is_needed { after.push("{turn.earlier}/{JobName.all[other]}") }
      }

      _ = bank.add_job(
        name,
        turn.clock(pair.start.step),
        5 * pair.length.steps,
        1,
        turn.clock(deadline),
      )
      _ = bank.add_job(name, turn.clock(pair.later_start.step), 5, 1, turn.clock(600), after: after)
      earlier_moves[name] = local(turn.clock(pair.moved_to.step))
      later_moves[name] = local(turn.clock(pair.later_moved_to.step))
    }

    earlier = bank.otto.put(
      "/months/{turn.earlier}/trials/idea",
      json.object().put("moves", earlier_moves).finish(),
    )
    for number, pair in pairs {
      starts = pairs.filter(each => each.needs[number]).map(each => each.later_start.step)
      slack = min(deadline, starts.min() else deadline) - pair.moved_to.step - pair.length.steps
      expect earlier.int_at("jobs.{number}.slack_minutes") == 5 * slack
    }

    // The earlier month's trial has no bearing on this one.
    later = bank.otto.put(
      "/months/{turn.later}/trials/idea",
      json.object().put("moves", later_moves).finish(),
    )
    ends = pairs.map(pair => pair.start.step + pair.length.steps)
    ready = pairs.map(
      pair => max(if pair.needs[0] { ends[0] } else { 0 }, if pair.needs[1] { ends[1] } else { 0 })
    )
    if any number, pair in pairs { ready[number] > pair.later_start.step } {
      expect later.text_at("error") == "bad_predecessor"
      return
    }

    running_in = ends.count(end => end > 0)
    expect later.int_at("jobs.size") == running_in + 2
    for number, pair in pairs {
      expect later.text_at("jobs.{running_in + number}.start")
        == local(turn.clock(max(pair.later_moved_to.step, ready[number])))
    }
  })
}
