// Trials of jobs that wait for each other within a month. The night is 5 to 6 January.
import server/scenarios { kill, start }
import ./scenes {
  Bank, expect_bad_predecessor, expect_conflict, local, move, timetable, trial, with_bank,
  with_january,
}

with scenarios

const morning = "2027-01-06T06:00"

// post uses 100 from 20:00 to 22:00, and then the ledger does until midnight.
fn set_up_chain(bank: Bank) {
  _ = bank.submit_levels("prod", "2027-01-05T20:00", 4, [150])
  _ = bank.add_job("post", "2027-01-05T20:00", 120, 100, morning)
  _ = bank.add_job("ledger", "2027-01-05T22:00", 120, 100, morning, after: ["post"])
}

test "a month has no reports while a predecessor is missing or ends too late" {
  with_january(bank => {
    set_up_chain(bank)
    expect bank.otto.put(trial, `{}`).status() == 200

    expect bank.otto.delete("/months/2027-01/jobs/post").status() == 204
    expect_bad_predecessor(bank.otto.get("{trial}/report"), "ledger", "post")
    expect bank.otto.get("/months/2027-01/estimate").status() == 200
    expect_bad_predecessor(bank.otto.put("{trial}-2", `{}`), "ledger", "post")
    expect bank.otto.get("{trial}-2").status() == 404

    _ = bank.add_job("post", "2027-01-05T20:00", 125, 100, morning)
    expect_bad_predecessor(bank.otto.get("{trial}/report"), "ledger", "post")

    _ = bank.add_job("post", "2027-01-05T20:00", 120, 100, morning)
    kill()
    start([])
    expect bank.otto.get("{trial}/report").status() == 200
    expect bank.otto.get("/months/2027-01/jobs").json_at("jobs.ledger.after") == `["post"]`

    expect bank.add_job("loop", "2027-01-07T20:00", 5, 1, "2027-01-08T06:00", after: ["loop"])
        .status()
      == 204
    expect_bad_predecessor(bank.otto.get("{trial}/report"), "loop", "loop")
  })
}

test "a job can't be moved to before its input is ready" {
  with_january(bank => {
    set_up_chain(bank)
    _ = bank.add_job("post", "2027-01-05T20:00", 120, 100, morning, not_before: "2027-01-05T19:00")

    too_early = bank.otto.put(trial, move("post", "2027-01-05T18:55"))
    expect_conflict(too_early, "moved_too_early", "moves.post")
    expect bank.otto.get(trial).status() == 404

    ready = bank.otto.put(trial, move("post", "2027-01-05T19:00"))
    expect ready.json_at("savings") == "2500.00" and ready.json_at("recommended") == "true"
    expect timetable(ready)
      == ["ledger: 05T22:00 to 06T00:00, slack 360", "post: 05T19:00 to 05T21:00, slack 540"]
  })
}

test "a delayed job catches up no faster than its max_msu" {
  with_january(bank => {
    _ = bank.submit_levels("prod", "2027-01-05T22:00", 4, [200])
    (start, deadline) = ("2027-01-05T22:00", "2027-01-06T02:30")
    _ = bank.add_job("serial", start, 240, 10, deadline)
    fast = bank.try_cap(190)
    expect fast.json_at("recommended") == "true"
    expect timetable(fast) == ["serial: 05T22:00 to 06T02:20, slack 10"]

    _ = bank.add_job("serial", start, 240, 10, deadline, max_msu: 20)
    slow = bank.otto.get("{trial}/report")
    expect slow.json_at("objections") == `["late_jobs"]`
    expect slow.text_at("late_jobs.0.finish") == local("2027-01-06T04:00")
    expect timetable(slow) == ["serial: 05T22:00 to 06T04:00, slack -90"]
  })
}

test "moving a job later makes its successor late, and saves nothing" {
  with_january(bank => {
    set_up_chain(bank)
    reply = bank.otto.put(trial, move("post", "2027-01-06T03:00"))
    expect reply.json_at("recorded.total") == "15000.00" and reply.json_at("savings") == "0.00"
    expect reply.json_at("objections") == `["late_jobs","no_savings"]`
    expect reply.int_at("late_jobs.size") == 1 and reply.text_at("late_jobs.0.job") == "ledger"
    expect reply.text_at("late_jobs.0.start") == local("2027-01-05T22:00")
    expect reply.text_at("late_jobs.0.finish") == local("2027-01-06T07:00")
    expect timetable(reply) == [
      "ledger: 06T05:00 to 06T07:00, slack -60, held by post",
      "post: 06T03:00 to 06T05:00, slack 60",
    ]
  })
}

test "a successor can be moved later, and is held if it's moved earlier" {
  with_january(bank => {
    set_up_chain(bank)
    later = bank.otto.put(trial, move("ledger", "2027-01-06T02:00"))
    expect later.json_at("savings") == "5000.00" and later.json_at("recommended") == "true"
    expect timetable(later)[0] == "ledger: 06T02:00 to 06T04:00, slack 120"

    earlier = bank.otto.put(trial, move("ledger", "2027-01-05T18:00"))
    expect earlier.json_at("savings") == "0.00"
    expect timetable(earlier)[0] == "ledger: 05T22:00 to 06T00:00, slack 360, held by post"
  })
}

test "a cap holds a successor in another partition, even for good" {
  with_bank(bank => {
    bank.add_partition("dw")
    bank.set_up_january([("prod", 50), ("dw", 50)])
    _ = bank.submit_levels("prod", "2027-01-05T20:00", 2, [150])
    _ = bank.submit_levels("dw", "2027-01-05T22:00", 2, [150])
    _ = bank.add_job("post", "2027-01-05T20:00", 120, 100, morning)
    _ = bank.add_job("ledger", "2027-01-05T22:00", 120, 100, morning, "dw", after: ["post"])

    delayed = bank.try_cap(100)
    expect delayed.json_at("recorded.total") == "20000.00"
    expect delayed.json_at("savings") == "2500.00" and delayed.json_at("recommended") == "true"
    expect delayed.text_at("work.0.partition") == "dw"
      and delayed.int_at("work.0.largest_backlog") == 0
    expect timetable(delayed) == [
      "ledger: 06T00:00 to 06T02:00, slack 240, held by post",
      "post: 05T20:00 to 06T00:00, slack 360",
    ]

    stuck = bank.try_cap(50)
    expect stuck.json_at("jobs.0")
      == `{"job":"ledger","partition":"dw","start":null,"finish":null,"slack_minutes":null,"held_by":"post"}`
    expect timetable(stuck)[1] == "post: 05T20:00 to never"
    expect stuck.int_at("late_jobs.size") == 2
    for number in 0..2 { expect stuck.int_at("work.{number}.unfinished") == 12_000 }
  })
}

test "jobs that are due together take turns, and room that one can't use goes to the next" {
  with_january(bank => {
    start = "2027-01-05T22:00"
    _ = bank.submit_levels("prod", start, 1, [110])
    for name in ["b", "a"] { _ = bank.add_job(name, start, 60, 30, morning) }
    expect timetable(bank.try_cap(70))
      == ["a: 05T22:00 to 06T00:55, slack 305", "b: 05T22:00 to 06T01:00, slack 300"]

    _ = bank.submit_levels("prod", start, 1, [210])
    _ = bank.add_job("a", start, 60, 30, morning, max_msu: 30)
    expect timetable(bank.try_cap(150))
      == ["a: 05T22:00 to 06T00:00, slack 360", "b: 05T22:00 to 05T23:30, slack 390"]
  })
}
