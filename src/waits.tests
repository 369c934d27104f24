// How long a cap keeps online work waiting.
import json
import server/scenarios { Reply }
import ./scenes { Bank, with_bank }

with scenarios

const trial = "/months/2027-01/trials/idea"

// prod reads 50, but 120 for four hours, and has no jobs. It's the second entry of `work`.
fn set_up_busy_morning(bank: Bank) {
  bank.set_up_january([("prod", 50)])
  _ = bank.submit_levels("prod", "2027-01-05T10:00", 4, [120])
}

fn try_cap(bank: Bank, msu: Int) -> Reply {
  bank.otto.put(trial, json.object().object("caps", json.object().put("prod", msu)).finish())
}

test "a report gives each partition's longest wait" {
  with_bank(bank => {
    set_up_busy_morning(bank)
    for (cap, wait) in [(120, "0"), (113, "15"), (112, "20"), (100, "50"), (0, "null")] {
      reply = try_cap(bank, cap)
      expect reply.json_at("work.0.longest_wait_minutes") == "0"
      expect reply.json_at("work.1.longest_wait_minutes") == wait
    }
  })
}
