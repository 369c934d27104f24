import server/scenarios
import ./scenes { local, with_bank }

with scenarios

test "each product is charged for the combined peak of its own partitions" {
  with_bank(bank => {
    bank.add_partition("dev")
    _ = bank.add_product("cics", ["prod"])
    _ = bank.add_product("zos", ["prod", "dev"])
    _ = bank.submit_levels("prod", "2027-01-05T08:00", 4, [120, 40, 10])
    _ = bank.submit_levels("dev", "2027-01-05T08:00", 4, [10, 100, 110])

    reply = bank.carla.get("/months/2027-01/estimate")
    expect reply.int_at("bill.charges.0.peak_msu") == 120
    expect reply.json_at("bill.charges.0.amount") == "11000.00"
    expect reply.int_at("bill.charges.1.peak_msu") == 140
    expect reply.text_at("bill.charges.1.peak_from") == local("2027-01-05T12:00")
    expect reply.text_at("bill.charges.1.peak_to") == local("2027-01-05T16:00")
    expect reply.json_at("bill.total") == "23000.00"
  })
}

test "use just before midnight in Brasília counts in both months" {
  with_bank(bank => {
    _ = bank.add_product("cics", ["prod"])
    _ = bank.submit_levels("prod", "2026-12-31T20:00", 4, [96])
    expect bank.otto.get("/months/2026-12/estimate").int_at("bill.charges.0.peak_msu") == 96
    expect bank.otto.get("/months/2027-01/estimate").int_at("bill.charges.0.peak_msu") == 94
    expect bank.otto.get("/months/2027-02/estimate").int_at("bill.charges.0.peak_msu") == 0
  })
}

test "an estimate lists the gaps in its readings" {
  with_bank(bank => {
    bank.add_partition("dev")
    _ = bank.submit_levels("dev", "2026-12-31T00:00", 24, [5; 32])
    _ = bank.submit_levels("prod", "2026-12-31T00:00", 24, [5; 31])
    expect bank.otto.get("/months/2027-01/estimate").json_at("gaps")
      == `[{"partition":"prod","missing_minutes":1440,"first_missing":"2027-01-31T00:00:00-03:00"}]`
  })
}

test "gaps count just the missing minutes in the month's windows" {
  with_bank(bank => {
    bank.add_partition("dev")
    for partition in ["dev", "prod"] {
      _ = bank.submit_levels(partition, "2026-12-31T00:00", 24, [5; 32])
    }

    for date in ["2026-12-31", "2027-01-10", "2027-01-20"] {
      _ = bank.otto.delete("/partitions/dev/readings/{date}")
    }

    reply = bank.otto.get("/months/2027-01/estimate")
    expect reply.int_at("gaps.size") == 1
    expect reply.int_at("gaps.0.missing_minutes") == 235 + 2 * 1440
    expect reply.text_at("gaps.0.first_missing") == local("2026-12-31T20:05")
  })
}

test "the first and last months work, and others don't exist" {
  with_bank(bank => {
    _ = bank.add_product("cics", ["prod"])
    for month in ["2020-01", "2999-12"] {
      expect bank.otto.get("/months/{month}/estimate").json_at("bill.total") == "0.00"
    }

    for month in ["2019-12", "3000-01", "2027-13"] {
      expect bank.otto.get("/months/{month}/estimate").status() == 404
    }
  })
}
