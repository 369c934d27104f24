// The claims end where a report is worked out. This checks that one that's sent is never out of
// date, however it's asked for and whatever has been asked before.
import json
import server/scenarios { Reply }
import ./scenes { Bank, local, trial, with_bank }

with scenarios

// With so few choices, a request is often a repeat, and a change often decides the verdict.
table Cap | msu: Int {
  tight   | 100
  loose   | 130
}

table OtherUse | msu: Int {
  light        | 40
  heavy        | 60
}

table Price | reais: Int {
  cheap     | 1
  dear      | 7
}

// `steps` counts five minutes from the ledger's start.
table Deadline | clock: Str | steps: Int {
  early        | "03:00"    | 60
  late         | "06:00"    | 96
}

// The ledger adds 100 MSU to prod's other use, from 22:00 to 02:00.
data Night { other_use: OtherUse, price: Price, deadline: Deadline }

fn Night.store(self, bank: Bank) {
  other = @other_use.msu
  product = json.object()
    .put("partitions", ["prod"])
    .put("tiers", [Tier { from_msu: 1, price_per_msu: @price.reais }])
  expect bank.carla.put("/products/cics", product.finish()).status() == 204
  expect bank.submit_levels("prod", "2027-01-05T22:00", 4, [other + 100, other, other]).status()
    == 204
  expect bank.add_job("ledger", "2027-01-05T22:00", 240, 100, "2027-01-06T{@deadline.clock}")
      .status()
    == 204
}

data Tier is json.Json { from_msu: Int, price_per_msu: Int }

fn Night.check_report(self, cap: Cap, reply: Reply) {
  room = cap.msu - @other_use.msu
  is_on_time = room * @deadline.steps >= 100 * 48
  expect reply.json_at("recommended") == "{is_on_time}"
  expect reply.json_at("savings") == "{(100 - room) * @price.reais}.00"
}

data Round { night: Night, cap: Cap, has_key: Bool }

test "every report is from the prices, readings and jobs as they are now" (rounds: [Round; 4]) {
  set_time_limit(120s)
  with_bank(bank => {
    var stored: Cap? = none, used_keys = List<Cap>()
    for Round { night, cap, has_key } in rounds {
      night.store(bank)
      otto = if has_key { bank.otto.with_header("idempotency-key", cap.name) } else { bank.otto }
      plan = json.object().object("caps", json.object().put("prod", cap.msu))
      night.check_report(cap, otto.put(trial, plan.finish()))

      // A repeat doesn't replace a plan that was stored after its first try.
      if not (has_key and used_keys.has(cap)) { stored = cap }
      if has_key { used_keys.push(cap) }
      night.check_report(
        stored else panic("the first round stores a plan"),
        otto.get("{trial}/report"),
      )
    }
  })
}
