import server/scenarios { Reply }
import ./scenes { Bank, local, with_bank }

with scenarios

test "a job is stored in its month, and keeps its partition from being removed" {
  with_bank(bank => {
    expect bank.add_job("ledger", "2027-01-31T23:00", 120, 50, "2027-02-01T06:00").status() == 204
    jobs = bank.carla.get("/months/2027-01/jobs")
    expect jobs.text_at("jobs.ledger.deadline") == local("2027-02-01T06:00")
    expect bank.carla.get("/months/2027-02/jobs").json_at("jobs") == `{}`

    expect bank.carla.delete("/partitions/prod").status() == 409
    expect bank.otto.delete("/months/2027-01/jobs/ledger").status() == 204
    expect bank.otto.delete("/months/2027-01/jobs/ledger").status() == 404
    expect bank.carla.delete("/partitions/prod").status() == 204
  })
}

test "bad jobs are refused" {
  with_bank(bank => {
    (start, deadline) = ("2027-01-05T22:00", "2027-01-06T06:00")
    expect bank.add_job("ledger", start, 1445, 50, deadline).text_at("field") == "minutes"
    expect bank.add_job("ledger", start, 60, 0, deadline).text_at("field") == "msu"
    expect bank.add_job("ledger", start, 60, 50, start).status() == 400
    expect bank.add_job("ledger", start, 60, 50, deadline, "typo").text_at("field") == "partition"

    _ = bank.add_job("ledger", start, 60, 50, deadline)
    in_january = bank.otto.get("/months/2027-01/jobs").json_at("jobs.ledger")
    expect bank.otto.put("/months/2027-02/jobs/ledger", in_january).text_at("field") == "start"
  })
}

fn put_with_fields(
  bank: Bank,
  after: List<Text>? = none,
  not_before: Str? = none,
  max_msu: Int? = none,
) -> Reply {
  (start, deadline) = ("2027-01-05T22:00", "2027-01-06T06:00")
  bank.add_job("ledger", start, 120, 100, deadline, "prod", after, not_before, max_msu)
}

fn job_names(count: Size) -> List<Text> { List.filled_by(count, number => "job-{number}") }

test "a job's optional fields are listed just if they were given, and outlast a restart" {
  with_bank(bank => {
    _ = put_with_fields(bank)
    plain = bank.carla.get("/months/2027-01/jobs")
    for field in ["after", "not_before", "max_msu"] { expect not plain.body.contains(field) }

    expect put_with_fields(bank, ["post", "cards"], "2027-01-05T19:00", 120).status() == 204
    scenarios.kill()
    scenarios.start([])
    jobs = bank.carla.get("/months/2027-01/jobs")
    expect jobs.json_at("jobs.ledger.after") == `["post","cards"]`
    expect jobs.text_at("jobs.ledger.not_before") == local("2027-01-05T19:00")
    expect jobs.int_at("jobs.ledger.max_msu") == 120
  })
}

test "each optional field can be at its limits, and is named if it's past them" {
  with_bank(bank => {
    expect put_with_fields(bank, job_names(0), "2026-12-01T00:00", 100_000).status() == 204
    expect put_with_fields(bank, job_names(20), "2027-01-05T22:00", 100).status() == 204
    for (reply, field) in [
      (put_with_fields(bank, max_msu: 99), "max_msu"),
      (put_with_fields(bank, max_msu: 100_001), "max_msu"),
      (put_with_fields(bank, not_before: "2027-01-05T22:05"), "not_before"),
      (put_with_fields(bank, not_before: "2027-01-05T21:59"), "not_before"),
      (put_with_fields(bank, after: ["post", "post"]), "after"),
      (put_with_fields(bank, after: job_names(21)), "after"),
      (put_with_fields(bank, after: ["POST"]), "after[0]"),
    ] {
      expect reply.status() == 400 and reply.text_at("field") == field
    }

    expect bank.carla.get("/months/2027-01/jobs").int_at("jobs.ledger.after.size") == 20
  })
}

test "an entry of after can name the month before, and no other" {
  with_bank(bank => {
    for entry in ["2026-11/post", "2027-01/post", "2027-02/post", "2027-12/post", "2026-12/"] {
      reply = put_with_fields(bank, ["post", entry])
      expect reply.status() == 400 and reply.text_at("field") == "after[1]"
    }

    for entries in [["2026-12/post", "2026-12/post"], job_names(20) + ["2026-12/post"]] {
      reply = put_with_fields(bank, entries)
      expect reply.status() == 400 and reply.text_at("field") == "after"
    }

    expect bank.carla.get("/months/2027-01/jobs").json_at("jobs") == `{}`

    expect put_with_fields(bank, ["post", "2026-12/post"]).status() == 204
    scenarios.kill()
    scenarios.start([])
    expect bank.carla.get("/months/2027-01/jobs").json_at("jobs.ledger.after")
      == `["post","2026-12/post"]`
  })
}
