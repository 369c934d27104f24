// How long a cap keeps online work waiting.
import server/scenarios { kill, start }
import ./scenes { Bank, expect_conflict, trial, with_bank, with_january, work_figure }

with scenarios

// prod reads 50, but 120 for four hours, and has no jobs. dev has no readings and no product.
fn set_up_busy_morning(bank: Bank) {
  bank.add_partition("dev")
  _ = bank.submit_levels("prod", "2027-01-05T10:00", 4, [120])
}

test "a report gives each partition's longest wait" {
  with_january(bank => {
    set_up_busy_morning(bank)
    for (cap, wait) in [(120, "0"), (113, "15"), (112, "20"), (100, "50"), (0, "null")] {
      reply = bank.try_cap(cap)
      expect work_figure(reply, "dev", "longest_wait_minutes") == "0"
      expect work_figure(reply, "prod", "longest_wait_minutes") == wait
    }
  })
}

test "a partition with no limit may keep work waiting for 15 minutes" {
  with_january(bank => {
    set_up_busy_morning(bank)
    brief = bank.try_cap(113)
    expect brief.json_at("savings") == "700.00" and brief.json_at("recommended") == "true"

    longer = bank.try_cap(112)
    expect longer.json_at("savings") == "800.00" and longer.json_at("objections") == `["long_wait"]`
    expect bank.try_cap(0).json_at("objections") == `["unfinished_work","long_wait"]`
  })
}

test "a trial's own limit decides the verdict and nothing else, and outlasts a restart" {
  with_january(bank => {
    set_up_busy_morning(bank)
    strict = bank.otto.put(trial, `{"caps":{"prod":100},"max_wait_minutes":{"dev":50,"prod":45}}`)
    expect strict.json_at("savings") == "2000.00"
      and strict.json_at("objections") == `["long_wait"]`

    enough = bank.otto.put(trial, `{"caps":{"prod":100},"max_wait_minutes":{"dev":0,"prod":50}}`)
    expect enough.json_at("recommended") == "true"
    for field in ["savings", "trial", "work"] {
      expect enough.json_at(field) == strict.json_at(field)
    }

    kill()
    start([])
    expect bank.carla.get("{trial}/report").body == enough.body
    expect bank.carla.get(trial).json_at("max_wait_minutes") == `{"dev":0,"prod":50}`
  })
}

test "no limit is long enough for work that never runs" {
  with_january(bank => {
    set_up_busy_morning(bank)
    reply = bank.otto.put(trial, `{"caps":{"prod":0},"max_wait_minutes":{"prod":44640}}`)
    expect reply.json_at("objections") == `["unfinished_work","long_wait"]`
  })
}

test "a bad limit is refused as a bad cap is" {
  with_bank(bank => {
    bad_cap = bank.otto.put(trial, `{"caps":{"prod":-1}}`)
    for minutes in [7, -5, 44_645] {
      reply = bank.otto.put(trial, "\{\"max_wait_minutes\":\{\"prod\":{minutes}}}")
      expect reply.status() == 400 and reply.text_at("error") == bad_cap.text_at("error")
      expect reply.text_at("field") == bad_cap.text_at("field").replace("caps", "max_wait_minutes")
    }

    unknown = bank.otto.put(trial, `{"max_wait_minutes":{"nowhere":5}}`)
    expect_conflict(unknown, "unknown_partition", "max_wait_minutes.nowhere")
    expect bank.otto.get(trial).status() == 404
  })
}
