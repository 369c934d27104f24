// Which refusal a trial gets when its plan doesn't fit the records.
import server/scenarios
import ./scenes { expect_bad_predecessor, expect_conflict, move, trial, with_january }

with scenarios

test "a plan's faults are reported in one order, whatever order they're sent in" {
  with_january(bank => {
    bank.add_ledger()
    _ = bank.add_job("big", "2027-01-10T10:00", 60, 60, "2027-01-10T12:00")
    _ = bank.add_job("orphan", "2027-01-11T10:00", 60, 1, "2027-01-11T12:00", after: ["gone"])

    // The last of these is reported first.
    var faults: List<(Text, Text, Text)> = [
      (`"shifts":{"zz":5}`, "unknown_job", "shifts.zz"),
      (`"moves":{"ledger":"2027-01-05T19:00:00-03:00"}`, "moved_too_early", "moves.ledger"),
      (`"max_wait_minutes":{"oops":5}`, "unknown_partition", "max_wait_minutes.oops"),
      (`"caps":{"typo":1}`, "unknown_partition", "caps.typo"),
    ]

    expect_bad_predecessor(bank.otto.put(trial, plan_with(faults)), "orphan", "gone")
    expect bank.otto.delete("/months/2027-01/jobs/orphan").status() == 204

    while faults.last() is some((_, code, field)) {
      expect_conflict(bank.otto.put(trial, plan_with(faults)), code, field)
      _ = faults.pop()
    }

    expect_conflict(bank.otto.put(trial, `{}`), "jobs_exceed_reading", "partitions.prod")
    expect bank.otto.get("/months/2027-01/trials").json_at("trials") == `[]`
  })
}

fn plan_with(faults: [(Text, Text, Text)]) -> Text {
  "\{{faults.map(((member, _, _)) => member).join(",")}}"
}

test "a move is refused for leaving the month, then for being too early, and then for a gap" {
  with_january(bank => {
    bank.add_ledger()
    for date in ["2027-01-04", "2027-01-07"] {
      expect bank.otto.delete("/partitions/prod/readings/{date}").status() == 204
    }

    outside = bank.otto.put(trial, move("ledger", "2026-12-31T23:00"))
    expect outside.status() == 400 and outside.text_at("field") == "moves.ledger"

    for (start, code) in [
      ("2027-01-04T10:00", "moved_too_early"),
      ("2027-01-07T10:00", "moved_into_gap"),
    ] {
      expect_conflict(bank.otto.put(trial, move("ledger", start)), code, "moves.ledger")
    }
  })
}

test "a stored trial has no report while a partition that it caps is removed" {
  with_january(bank => {
    bank.add_ledger()
    bank.add_partition("spare")
    first = bank.otto.put(trial, `{"caps":{"prod":100,"spare":10}}`)
    expect first.json_at("savings") == "5000.00" and first.json_at("recommended") == "true"

    expect bank.carla.delete("/partitions/spare").status() == 204
    expect bank.otto.get(trial).json_at("caps") == `{"prod":100,"spare":10}`
    expect_conflict(bank.otto.get("{trial}/report"), "unknown_partition", "caps.spare")

    bank.add_partition("spare")
    expect bank.otto.get("{trial}/report").body == first.body
  })
}
