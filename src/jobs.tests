import server/scenarios
import ./scenes { local, with_bank }

with scenarios

test "a job is stored in its month, and keeps its partition from being removed" {
  with_bank(bank => {
    expect bank.add_job("ledger", "2027-01-31T23:00", 120, 50, "2027-02-01T06:00").status() == 204
    jobs = bank.carla.get("/months/2027-01/jobs")
    expect jobs.text_at("jobs.ledger.deadline") == local("2027-02-01T06:00")
    expect bank.carla.get("/months/2027-02/jobs").json_at("jobs") == `{}`

    expect bank.carla.delete("/partitions/prod").status() == 409
    expect bank.otto.delete("/months/2027-01/jobs/ledger").status() == 204
    expect bank.otto.delete("/months/2027-01/jobs/ledger").status() == 404
    expect bank.carla.delete("/partitions/prod").status() == 204
  })
}

test "bad jobs are refused" {
  with_bank(bank => {
    (start, deadline) = ("2027-01-05T22:00", "2027-01-06T06:00")
    expect bank.add_job("ledger", start, 1445, 50, deadline).text_at("field") == "minutes"
    expect bank.add_job("ledger", start, 60, 0, deadline).text_at("field") == "msu"
    expect bank.add_job("ledger", start, 60, 50, start).status() == 400
    expect bank.add_job("ledger", start, 60, 50, deadline, "typo").text_at("field") == "partition"

    _ = bank.add_job("ledger", start, 60, 50, deadline)
    in_january = bank.otto.get("/months/2027-01/jobs").json_at("jobs.ledger")
    expect bank.otto.put("/months/2027-02/jobs/ledger", in_january).text_at("field") == "start"
  })
}
