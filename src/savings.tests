// Whether the bank would really get the savings that a report shows.
import json
import server/scenarios { Reply }
import ./scenes { Bank, local, with_bank }

with scenarios

const trial = "/months/2027-01/trials/idea"

fn move(job: Str, start: Str) -> Text {
  json.object().object("moves", json.object().put(job, local(start))).finish()
}

test "a charge that's moved into the next month isn't a saving" {
  with_bank(bank => {
    bank.set_up_january([("prod", 50)])
    _ = bank.submit_levels("prod", "2027-01-31T16:00", 4, [150])
    _ = bank.add_job("close", "2027-01-31T16:00", 240, 100, "2027-02-01T08:00")

    moved = bank.otto.put(trial, move("close", "2027-01-31T23:55"))
    expect moved.json_at("savings") == "-300.00" and moved.json_at("objections") == `["no_savings"]`
    expect moved.json_at("recorded.total") == "15000.00"
    expect moved.json_at("trial.total") == "5300.00"
    expect moved.json_at("next_month_cost") == "10000.00"

    // February turns out to have a peak of its own, so the move adds less to it.
    _ = bank.submit_levels("prod", "2027-02-20T10:00", 4, [120])
    later = bank.otto.get("{trial}/report")
    expect later.json_at("next_month_cost") == "3000.00" and later.json_at("savings") == "6700.00"
    expect later.json_at("recommended") == "true"
  })
}
