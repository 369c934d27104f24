// Trials that shift every run of a daily job.
import json
import server/scenarios { Reply }
import ./scenes { Bank, with_bank }

with scenarios

const trial = "/months/2027-01/trials/idea"

// An extract uses 60 from 11:00 to 13:00, on top of `other_use`.
fn add_extract(bank: Bank, day: Str, other_use: Int, not_before: Str? = none) {
  (start, deadline) = ("2027-01-{day}T11:00", "2027-01-{day}T20:00")
  expect bank.submit_levels("prod", start, 2, [other_use + 60]).status() == 204
  expect bank.add_job("extract-{day}", start, 120, 60, deadline, not_before: not_before).status()
    == 204
}

// prod uses 50, or 150 from 10:00 to 14:00 on the three days that have an extract.
fn set_up_extracts(bank: Bank) {
  _ = bank.carla.delete("/partitions/dev")
  bank.set_up_january([("prod", 50)])
  for day in ["05", "06", "07"] {
    _ = bank.submit_levels("prod", "2027-01-{day}T10:00", 4, [150])
    add_extract(bank, day, 150)
  }
}

fn try_shifts(bank: Bank, shifts: [(Text, Int)]) -> Reply {
  bank.otto.put(trial, json.object().put("shifts", Map.of_pairs(shifts)).finish())
}

fn expect_unmatched(reply: Reply, prefix: Str) {
  expect reply.status() == 409 and reply.text_at("error") == "unknown_job"
  expect reply.text_at("field") == "shifts.{prefix}"
}

test "a bad shift is refused, and its plan isn't stored" {
  with_bank(bank => {
    set_up_extracts(bank)
    for minutes in [7, -7, 1445, -1445] {
      expect try_shifts(bank, [("extract-", minutes)]).status() == 400
    }

    for prefix in ["", "Extract-", "extract-*", "e".repeat(65)] {
      expect try_shifts(bank, [(prefix, 60)]).status() == 400
    }

    expect try_shifts(bank, List.filled_by(101, number => ("job-{number}", 60))).status() == 400
    expect_unmatched(try_shifts(bank, [("tract", 60)]), "tract")
    expect_unmatched(try_shifts(bank, [("extract-", 60), ("extract-050", 60)]), "extract-050")
    expect bank.otto.get(trial).status() == 404
  })
}

test "a plan may have from none to 100 prefixes, of up to a day each way" {
  with_bank(bank => {
    set_up_extracts(bank)
    expect bank.otto.put(trial, `{}`).status() == 200
    expect bank.otto.get(trial).json_at("shifts") == `{}`

    var shifts = List<(Text, Int)>()
    for (letter, minutes) in [("b", 1440), ("a", -1440)] {
      _ = bank.add_job(letter.repeat(64), "2027-01-10T11:00", 5, 1, "2027-01-12T00:00")
      for size in 15..=64 { shifts.push((letter.repeat(size), minutes)) }
    }

    expect shifts.size == 100 and try_shifts(bank, shifts).status() == 200
    expect bank.otto.get(trial).json_at("shifts") == json.encode(Map.of_pairs(shifts))
  })
}

test "a prefix has to match one of the month's own jobs, in every report" {
  with_bank(bank => {
    set_up_extracts(bank)
    _ = bank.add_job("close-31", "2026-12-31T23:00", 120, 10, "2027-01-01T08:00")
    expect_unmatched(try_shifts(bank, [("close-", 60)]), "close-")

    _ = bank.add_job("close-01", "2027-01-01T23:00", 120, 10, "2027-01-02T08:00")
    expect try_shifts(bank, [("close-", 60)]).status() == 200

    _ = bank.otto.delete("/months/2027-01/jobs/close-01")
    expect_unmatched(bank.otto.get("{trial}/report"), "close-")
    expect bank.otto.get(trial).status() == 200
  })
}
