// What a report says about the next month: how long its caps are needed, and which readings are
// missing there.
import server/scenarios
import ./scenes { local, move, trial, with_january }

with scenarios

test "a report says how long its saving needs the cap to stay on" {
  with_january(bank => {
    _ = bank.submit_levels("prod", "2027-01-31T16:00", 4, [150])
    _ = bank.add_job("close", "2027-01-31T16:00", 240, 100, "2027-02-01T08:00", max_msu: 100)

    capped =
      bank.otto.put(trial, `{"caps":{"prod":100},"moves":{"close":"2027-01-31T23:55:00-03:00"}}`)
    expect capped.json_at("savings") == "4800.00" and capped.json_at("recommended") == "true"
    expect capped.text_at("work.0.cap_until") == "2027-02-01T07:55:00-03:00"

    uncapped = bank.otto.put(trial, move("close", "2027-01-31T23:55"))
    expect uncapped.json_at("savings") == "-300.00"
    expect uncapped.json_at("work.0.cap_until") == "null"
  })
}

test "a cap is needed until the month's end at least, and until the replay's end at most" {
  with_january(bank => {
    _ = bank.submit_levels("prod", "2027-01-05T10:00", 4, [120])
    for (cap, until) in [(120, "02-01T00:00"), (113, "02-01T00:00"), (0, "02-03T00:00")] {
      reply = bank.try_cap(cap)
      expect reply.text_at("work.0.cap_until") == local("2027-{until}")
    }

    _ = bank.submit_levels("prod", "2027-01-05T10:00", 4, [50])
    _ = bank.submit_levels("prod", "2027-01-31T20:00", 28, [120])
    reply = bank.try_cap(113)
    expect reply.json_at("savings") == "700.00" and reply.json_at("recommended") == "true"
    expect reply.text_at("work.0.cap_until") == local("2027-02-02T00:30")
  })
}

test "a report lists the gaps in the next month's readings, on which its cost there depends" {
  with_january(bank => {
    for date in ["2027-02-01", "2027-02-02"] {
      _ = bank.otto.delete("/partitions/prod/readings/{date}")
    }

    for day in 1..=31 { bank.add_extract(day, :next_morning) }

    unread = bank.try_shifts([("extract-", 660)])
    expect unread.json_at("next_month_cost") == "3000.00"
    expect unread.json_at("objections") == `["no_savings"]` and unread.json_at("gaps") == `[]`
    expect unread.json_at("next_month_gaps")
      == `[{"partition":"prod","missing_minutes":40320,"first_missing":"2027-02-01T00:00:00-03:00"}]`

    _ = bank.submit_levels("prod", "2027-02-01T00:00", 24, [50])
    _ = bank.submit_levels("prod", "2027-02-01T10:00", 4, [150])
    begun = bank.otto.get("{trial}/report")
    expect begun.json_at("savings") == "3000.00" and begun.json_at("recommended") == "true"
    expect begun.json_at("next_month_gaps")
      == `[{"partition":"prod","missing_minutes":38880,"first_missing":"2027-02-02T00:00:00-03:00"}]`

    _ = bank.submit_levels("prod", "2027-02-02T00:00", 27 * 24, [50])
    expect bank.otto.get("{trial}/report").json_at("next_month_gaps") == `[]`
  })
}
