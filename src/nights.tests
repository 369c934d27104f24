// Trials of jobs that wait for each other. The night is 5 to 6 January.
import server/scenarios { Reply, kill, start }
import ./scenes { Bank, local, move, with_bank }

with scenarios

const trial = "/months/2027-01/trials/idea"
const morning = "2027-01-06T06:00"

// post uses 100 from 20:00 to 22:00, and then the ledger does until midnight.
fn set_up_chain(bank: Bank) {
  bank.set_up_january([("prod", 50)])
  _ = bank.submit_levels("prod", "2027-01-05T20:00", 4, [150])
  _ = bank.add_job("post", "2027-01-05T20:00", 120, 100, morning)
  _ = bank.add_job("ledger", "2027-01-05T22:00", 120, 100, morning, after: ["post"])
}

fn expect_bad_predecessor(reply: Reply, job: Str, predecessor: Str) {
  expect reply.status() == 409 and reply.text_at("error") == "bad_predecessor"
  expect reply.text_at("field") == "jobs.{job}.after.{predecessor}"
  expect reply.text_at("message").contains(job) and reply.text_at("message").contains(predecessor)
}

test "a month has no reports while a predecessor is missing or ends too late" {
  with_bank(bank => {
    set_up_chain(bank)
    expect bank.otto.put(trial, `{}`).status() == 200

    expect bank.otto.delete("/months/2027-01/jobs/post").status() == 204
    expect_bad_predecessor(bank.otto.get("{trial}/report"), "ledger", "post")
    expect bank.otto.get("/months/2027-01/estimate").status() == 200
    expect_bad_predecessor(bank.otto.put("{trial}-2", `{}`), "ledger", "post")
    expect bank.otto.get("{trial}-2").status() == 404

    _ = bank.add_job("post", "2027-01-05T20:00", 125, 100, morning)
    expect_bad_predecessor(bank.otto.get("{trial}/report"), "ledger", "post")

    _ = bank.add_job("post", "2027-01-05T20:00", 120, 100, morning)
    kill()
    start([])
    expect bank.otto.get("{trial}/report").status() == 200
    expect bank.otto.get("/months/2027-01/jobs").json_at("jobs.ledger.after") == `["post"]`

    expect bank.add_job("loop", "2027-01-07T20:00", 5, 1, "2027-01-08T06:00", after: ["loop"])
        .status()
      == 204
    expect_bad_predecessor(bank.otto.get("{trial}/report"), "loop", "loop")
  })
}

test "a job from the month before isn't a predecessor, and its own aren't looked for" {
  with_bank(bank => {
    bank.set_up_january([("prod", 50)])
    _ = bank.add_job("close", "2026-12-31T23:00", 120, 10, morning, after: ["deleted"])
    expect bank.otto.put(trial, `{}`).status() == 200

    _ = bank.add_job("notices", "2027-01-01T03:00", 60, 10, morning, after: ["close"])
    expect_bad_predecessor(bank.otto.put(trial, `{}`), "notices", "close")

    _ = bank.add_job("close", "2027-01-01T02:00", 60, 10, morning)
    expect bank.otto.put(trial, `{}`).status() == 200
  })
}

test "a job can't be moved to before its input is ready" {
  with_bank(bank => {
    set_up_chain(bank)
    _ = bank.add_job("post", "2027-01-05T20:00", 120, 100, morning, not_before: "2027-01-05T19:00")

    too_early = bank.otto.put(trial, move("post", "2027-01-05T18:55"))
    expect too_early.status() == 409 and too_early.text_at("error") == "moved_too_early"
    expect too_early.text_at("field") == "moves.post" and bank.otto.get(trial).status() == 404

    ready = bank.otto.put(trial, move("post", "2027-01-05T19:00"))
    expect ready.json_at("savings") == "2500.00" and ready.json_at("recommended") == "true"
  })
}

test "a delayed job catches up no faster than its max_msu" {
  with_bank(bank => {
    bank.set_up_january([("prod", 50)])
    _ = bank.submit_levels("prod", "2027-01-05T22:00", 4, [200])
    (start, deadline) = ("2027-01-05T22:00", "2027-01-06T02:30")
    _ = bank.add_job("serial", start, 240, 10, deadline)
    expect bank.otto.put(trial, `{"caps":{"prod":190}}`).json_at("recommended") == "true"

    _ = bank.add_job("serial", start, 240, 10, deadline, max_msu: 20)
    slow = bank.otto.get("{trial}/report")
    expect slow.json_at("objections") == `["late_jobs"]`
    expect slow.text_at("late_jobs.0.finish") == local("2027-01-06T04:00")
  })
}

test "moving a job later makes its successor late, and saves nothing" {
  with_bank(bank => {
    set_up_chain(bank)
    reply = bank.otto.put(trial, move("post", "2027-01-06T03:00"))
    expect reply.json_at("recorded.total") == "15000.00" and reply.json_at("savings") == "0.00"
    expect reply.json_at("objections") == `["late_jobs","no_savings"]`
    expect reply.int_at("late_jobs.size") == 1 and reply.text_at("late_jobs.0.job") == "ledger"
    expect reply.text_at("late_jobs.0.start") == local("2027-01-05T22:00")
    expect reply.text_at("late_jobs.0.finish") == local("2027-01-06T07:00")
  })
}
