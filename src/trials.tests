import json
import server/scenarios { kill, start }
import ./scenes { Bank, local, trial, with_bank, with_january }

with scenarios

const night_cap = "/months/2027-01/trials/night-cap"

// prod uses 50 MSU, and the ledger adds 100 to that from 22:00 to 02:00.
fn set_up_night(bank: Bank) {
  _ = bank.add_product("cics", ["prod"])
  _ = bank.submit_levels("prod", "2027-01-05T18:00", 4, [50, 150, 50, 50])
  _ = bank.add_job("ledger", "2027-01-05T22:00", 240, 100, "2027-01-06T06:00")
}

test "a trial is reported, survives a crash and leaves the estimate alone" {
  with_bank(bank => {
    set_up_night(bank)
    reply = bank.otto.put(night_cap, `{"caps":{"prod":100}}`)
    expect reply.json_at("recommended") == "true" and reply.json_at("savings") == "2500.00"
    expect reply.int_at("trial.charges.0.peak_msu") == 100

    kill()
    start([])
    expect bank.carla.get("{night_cap}/report").body == reply.body
    expect bank.carla.get(night_cap).int_at("caps.prod") == 100
    expect bank.carla.get("/months/2027-01/trials").json_at("trials") == `["night-cap"]`
    expect bank.carla.get("/months/2027-01/estimate").json_at("bill") == reply.json_at("recorded")

    expect bank.otto.delete(night_cap).status() == 204
    expect bank.otto.get("{night_cap}/report").status() == 404
  })
}

test "each month keeps its own trials, with all of their caps, moves, shifts and limits" {
  with_bank(bank => {
    _ = bank.add_product("cics", ["prod"])
    months = ["2026-12", "2027-01", "2027-02"]
    for month in months {
      _ = bank.submit_levels("prod", "{month}-05T18:00", 4, [50, 150, 50, 50])
    }

    var sent = List<(Text, Text, Text)>()
    for number, month in months {
      _ = bank.add_job("ledger", "{month}-05T22:00", 240, 100, "{month}-06T06:00")
      plan = json
        .object()
        .object("caps", json.object().put("prod", 90 + number))
        .object("moves", json.object().put("ledger", local("{month}-05T20:00")))
        .object("shifts", json.object().put("led", -5 * number))
        .object("max_wait_minutes", json.object().put("prod", 5 * number))
        .finish()
      reply = bank.otto.put("/months/{month}/trials/early", plan)
      expect reply.json_at("recommended") == "true"
      sent.push(("/months/{month}/trials", plan, reply.body))
    }

    for (trials, plan, report) in sent {
      expect bank.carla.get(trials).json_at("trials") == `["early"]`
      expect bank.carla.get("{trials}/early").body == plan
      expect bank.carla.get("{trials}/early/report").body == report
      expect bank.otto.delete("{trials}/early").status() == 204
      expect bank.carla.get(trials).json_at("trials") == `[]`
    }
  })
}

test "a recommendation is withdrawn when a deadline is brought forward" {
  with_bank(bank => {
    set_up_night(bank)
    _ = bank.otto.put(night_cap, `{"caps":{"prod":100}}`)
    _ = bank.add_job("ledger", "2027-01-05T22:00", 240, 100, "2027-01-06T05:55")

    reply = bank.otto.get("{night_cap}/report")
    expect reply.json_at("recommended") == "false"
      and reply.json_at("objections") == `["late_jobs"]`
    expect reply.text_at("late_jobs.0.finish") == local("2027-01-06T06:00")
  })
}

test "a job that was already late counts, even in a partition that no product or plan names" {
  with_january(bank => {
    bank.add_ledger()
    bank.add_partition("dev")
    _ = bank.submit_levels("dev", "2026-12-31T00:00", 34 * 24, [50])
    _ = bank.submit_levels("dev", "2027-01-10T01:00", 1, [51])
    _ = bank.add_job("backup", "2027-01-10T01:00", 60, 1, "2027-01-10T01:30", "dev")

    reply = bank.try_cap(100)
    expect reply.json_at("savings") == "5000.00" and reply.json_at("objections") == `["late_jobs"]`
    expect reply.int_at("late_jobs.size") == 1 and reply.text_at("late_jobs.0.job") == "backup"
    expect reply.json_at("late_jobs.0.was_already_late") == "true"

    expect bank.otto.delete("/months/2027-01/jobs/backup").status() == 204
    expect bank.otto.get("{trial}/report").json_at("recommended") == "true"
  })
}

test "a retry doesn't bring back a recommendation that was withdrawn" {
  with_bank(bank => {
    set_up_night(bank)
    retrying = bank.otto.with_header("idempotency-key", "first-try")
    expect retrying.put(night_cap, `{"caps":{"prod":100}}`).json_at("recommended") == "true"
    _ = bank.add_job("ledger", "2027-01-05T22:00", 240, 100, "2027-01-06T05:55")

    reply = retrying.put(night_cap, `{"caps":{"prod":100}}`)
    expect reply.json_at("recommended") == "false"
      and reply.json_at("objections") == `["late_jobs"]`
  })
}

test "a trial that isn't stored gets an error in place of its report" {
  with_bank(bank => {
    set_up_night(bank)
    retrying = bank.otto.with_header("idempotency-key", "first-try")
    _ = retrying.put(night_cap, `{"caps":{"prod":100}}`)
    expect retrying.put(night_cap, `{"caps":{"prod":90}}`).text_at("error") == "key_reused"
    expect bank.otto.get(night_cap).int_at("caps.prod") == 100

    reply = simulate(() => bank.otto.put(night_cap, `{"caps":{"prod":110}}`))
    if reply.end is :status(200) { expect bank.otto.get(night_cap).int_at("caps.prod") == 110 }
  })
}

test "a job from the month before counts only if it ran past midnight" {
  with_bank(bank => {
    _ = bank.submit_levels("prod", "2026-12-31T22:00", 4, [100, 0])
    _ = bank.add_job("until-midnight", "2026-12-31T22:00", 120, 1, "2026-12-31T23:00")
    _ = bank.add_job("year-end", "2026-12-31T22:00", 240, 99, "2027-01-01T02:00")

    reply = bank.otto.put(night_cap, `{"caps":{"prod":90}}`)
    expect reply.int_at("late_jobs.size") == 1 and reply.text_at("late_jobs.0.job") == "year-end"
  })
}

test "a plan that doesn't fit is refused, and isn't stored" {
  with_bank(bank => {
    set_up_night(bank)
    for (plan, status, field) in [
      (`{"caps":{"typo":1}}`, 409, "caps.typo"),
      (`{"moves":{"typo":"2027-01-06T01:00:00Z"}}`, 409, "moves.typo"),
      (`{"moves":{"ledger":"2027-01-09T01:00:00Z"}}`, 409, "moves.ledger"),
      (`{"moves":{"ledger":"2027-02-09T01:00:00Z"}}`, 400, "moves.ledger"),
    ] {
      reply = bank.otto.put(night_cap, plan)
      expect reply.status() == status and reply.text_at("field") == field
    }

    expect bank.otto.put(night_cap, `{"caps":{"prod":-1}}`).status() == 400
    expect bank.otto.put(night_cap, `{"caps":{"prod":1,"prod":2}}`).status() == 400
    expect bank.otto.put(night_cap, `{"caps":{"PROD":1}}`).status() == 400
    expect bank.otto.get(night_cap).status() == 404
  })
}

test "a stored trial has no report once the readings contradict its jobs" {
  with_bank(bank => {
    set_up_night(bank)
    _ = bank.otto.put(night_cap, `{}`)
    _ = bank.submit("prod", "2027-01-05T23:00", 5, [99])

    reply = bank.otto.get("{night_cap}/report")
    expect reply.status() == 409 and reply.text_at("field") == "partitions.prod"
    expect reply.text_at("message").contains("2027-01-05T23:00:00-03:00")
  })
}

test "a job that uses more than its reading is reported in Brasília's time" {
  with_january(bank => {
    _ = bank.add_job("ledger", "2027-01-05T22:00", 240, 100, "2027-01-06T06:00")

    reply = bank.otto.put(night_cap, `{}`)
    expect reply.status() == 409 and reply.text_at("error") == "jobs_exceed_reading"
    expect reply.text_at("message").contains("2027-01-05T22:00:00-03:00")
  })
}
