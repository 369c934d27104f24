// These tests break each rule on purpose. The routes refuse most such changes first, so nothing
// else would notice if a rule were weakened.
import ./pricing { Tier }
import ./samples { at }

fn with_prod() -> State {
  var state = State {}
  state.partitions.put("prod", Partition {})
  state
}

// Whether the rules let this role make an edit, starting from a State that has the partition prod.
fn is_allowed(role: Role, make_edit: fn(edit State)) -> Bool {
  is_allowed_from(with_prod(), role, make_edit)
}

fn is_allowed_from(before: State, role: Role, make_edit: fn(edit State)) -> Bool {
  var after = copy before, tx = saved_state.fake_tx("someone", Moment.epoch(), role.number)
  make_edit(edit after)
  saved_state.run_rules(before, after, edit tx)
  tx.broken_rule is none
}

fn add_products(edit state: State, count: Int, partition: Name = "prod") {
  product = Product { partitions: [partition], tiers: [Tier { from_msu: 1, price_per_msu: 1 }] }
  for number in 0..count { state.products.put("{number}", product) }
}

fn add_days(edit state: State, count: Int, partition: Name = "prod") {
  for number in 0..count {
    state.readings.put((partition, time.Date.from_day_number(number)), Day.unread())
  }
}

fn add_jobs(edit state: State, count: Int, partition: Name = "prod") {
  job = Job {
    partition,
    start: at("2027-01-05T22:00"),
    minutes: 5,
    msu: 1,
    own_deadline: at("2027-01-06T06:00"),
  }

  for number in 0..count { state.jobs.put(("2027-01", "{number}"), job) }
}

fn add_trials(edit state: State, count: Int, month: Str = "2027-01") {
  for number in 0..count { state.trials.put((month, "{number}"), Plan {}) }
}

test "each table is changed by one role" {
  role = each(Role.all)
  expect is_allowed(role, state => state.partitions.remove("prod")) == (role is :contracts)
  expect is_allowed(role, state => add_products(edit state, 1)) == (role is :contracts)
  expect is_allowed(role, state => add_days(edit state, 1)) == (role is :operator)
  expect is_allowed(role, state => add_jobs(edit state, 1)) == (role is :operator)
  expect is_allowed(role, state => add_trials(edit state, 1)) == (role is :operator)
}

test "removing a row takes the same role as adding it" {
  var full = with_prod()
  add_products(edit full, 1)
  add_days(edit full, 1)
  add_jobs(edit full, 1)
  add_trials(edit full, 1)

  role = each(Role.all)
  day = time.Date.from_day_number(0)
  expect is_allowed_from(full, role, state => state.products.remove("0")) == (role is :contracts)
  expect is_allowed_from(full, role, state => state.readings.remove(("prod", day)))
    == (role is :operator)
  expect is_allowed_from(full, role, state => state.jobs.remove(("2027-01", "0")))
    == (role is :operator)
  expect is_allowed_from(full, role, state => state.trials.remove(("2027-01", "0")))
    == (role is :operator)
}

test "a partition stays just while a row refers to it" {
  used: Name = each("prod", "prod-2")
  var before = with_prod()
  before.partitions.put("prod-2", Partition {})
  match each(0..3) {
    0 => add_products(edit before, 1, used)
    1 => add_days(edit before, 1, used)
    else => add_jobs(edit before, 1, used)
  }

  expect is_allowed_from(before, :contracts, state => state.partitions.remove("prod"))
    == (used != "prod")
}

test "rows refer to partitions that exist" {
  expect not is_allowed(:contracts, state => add_products(edit state, 1, "typo"))
  expect not is_allowed(:operator, state => add_days(edit state, 1, "typo"))
  expect not is_allowed(:operator, state => add_jobs(edit state, 1, "typo"))
}

test "each quota can be reached, and not passed" {
  set_time_limit(120s)
  extra = each(0, 1)
  expect is_allowed(:contracts, state => add_products(edit state, 200 + extra)) == (extra == 0)
  expect is_allowed(:operator, state => add_days(edit state, 100_000 + extra)) == (extra == 0)
  expect is_allowed(:operator, state => add_jobs(edit state, 10_000 + extra)) == (extra == 0)
  expect is_allowed(:operator, state => add_trials(edit state, 1_000 + extra)) == (extra == 0)
}

test "a month that's full of jobs and trials leaves the next one its quotas" {
  var full = with_prod()
  add_jobs(edit full, 10_000)
  add_trials(edit full, 1_000)
  job = Job {
    partition: "prod",
    start: at("2027-02-05T22:00"),
    minutes: 5,
    msu: 1,
    own_deadline: at("2027-02-06T06:00"),
  }

  expect is_allowed_from(full, :operator, state => state.jobs.put(("2027-02", "ledger"), job))
  expect is_allowed_from(full, :operator, state => add_trials(edit state, 1, "2027-02"))
}
