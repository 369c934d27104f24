// Helpers for the tests that run the real server on a simulated network, disk and clock.
import json
import server/scenarios { Reply, TestClient, anonymous, as_user }
import ./main
import ./samples

pub fn with_server(scene: fn()) {
  scenarios.run(main.main, settings: ["ADMIN_NAME=admin", "ADMIN_PASSWORD=admin password"], scene)
}

pub fn logged_in(name: Str) -> TestClient {
  reply = anonymous().post("/login", "name={name}&password={name}+password", :form)
  as_user(name).with_login(reply)
}

pub fn account_json(name: Str, role: Str) -> Text {
  json.object().put("name", name).put("password", "{name} password").put("role", role).finish()
}

pub fn add_member(name: Str, role: Str) -> TestClient {
  expect logged_in("admin").post("/accounts", account_json(name, role)).status() == 201
  logged_in(name)
}

// Carla is on the contract staff, and Otto is an operator.
pub data Bank { carla: TestClient, otto: TestClient }

// Starts a server that has one partition, prod.
pub fn with_bank(scene: fn(Bank)) {
  with_server(() => {
    bank = Bank { carla: add_member("carla", "contracts"), otto: add_member("otto", "operator") }
    bank.add_partition("prod")
    scene(bank)
  })
}

// The same, where prod reads 50 as `set_up_january` describes.
pub fn with_january(scene: fn(Bank)) {
  with_bank(bank => {
    bank.set_up_january([("prod", 50)])
    scene(bank)
  })
}

pub fn Bank.add_partition(self, name: Str) {
  expect @carla.put("/partitions/{name}", "").status() == 204
}

// Completes a time in Brasília, such as 2027-01-05T22:00.
pub fn local(time: Str) -> Text { "{time}:00-03:00" }

pub fn Bank.submit(self, partition: Str, start: Str, minutes: Int, msu: [Int]) -> Reply {
  body =
    json.object().put("start", local(start)).put("interval_minutes", minutes).put("msu", copy msu)
  @otto.post("/partitions/{partition}/readings", body.finish())
}

// Sends hourly readings, which stay at each level for `hours`.
pub fn Bank.submit_levels(self, partition: Str, start: Str, hours: Size, levels: [Int]) -> Reply {
  @submit(partition, start, 60, levels.flat_map(msu => List.filled(hours, msu)))
}

// The product costs R$100 for each of its first 100 MSUs, and R$50 for each one after those.
pub fn Bank.add_product(self, name: Str, partitions: [Text]) -> Reply {
  tiers = `[{"from_msu":1,"price_per_msu":100},{"from_msu":101,"price_per_msu":50}]`
  @carla.put(
    "/products/{name}",
    "\{\"partitions\":{json.encode(copy partitions)},\"tiers\":{tiers}}",
  )
}

// Each of these partitions reads the same from 31 December to the end of 2 February, and one
// product runs in them all, at R$100 an MSU.
pub fn Bank.set_up_january(self, levels: [(Text, Int)]) {
  for (partition, msu) in levels {
    expect @submit_levels(partition, "2026-12-31T00:00", 34 * 24, [msu]).status() == 204
  }

  partitions = json.encode(levels.map(((partition, _)) => partition))
  tiers = `[{"from_msu":1,"price_per_msu":100}]`
  expect @carla.put("/products/zos", "\{\"partitions\":{partitions},\"tiers\":{tiers}}").status()
    == 204
}

pub fn Bank.add_job(
  self,
  name: Str,
  start: Str,
  minutes: Int,
  msu: Int,
  deadline: Str,
  partition: Str = "prod",
  after: List<Text>? = none,
  not_before: Str? = none,
  max_msu: Int? = none,
) -> Reply {
  var body = json.object()
    .put("partition", partition)
    .put("start", local(start))
    .put("minutes", minutes)
    .put("msu", msu)
    .put("deadline", local(deadline))
  if after is some(names) { body = body.put("after", names) }
  if not_before is some(time) { body = body.put("not_before", local(time)) }
  if max_msu is some(most) { body = body.put("max_msu", most) }
  @otto.put("/months/{start[..7]}/jobs/{name}", body.finish())
}

// The ledger adds 100 to prod's 50, from 22:00 on 5 January to 02:00. It can start from 20:00, and
// is due at 06:00.
pub fn Bank.add_ledger(self) {
  (start, deadline) = ("2027-01-05T22:00", "2027-01-06T06:00")
  expect @submit_levels("prod", start, 4, [150]).status() == 204
  expect @add_job("ledger", start, 240, 100, deadline, not_before: "2027-01-05T20:00").status()
    == 204
}

pub type ExtractDeadline = that_evening | next_morning

// On a day of January, an extract uses 60 from 11:00 to 13:00, while prod's other work is
// `other_use` from 10:00 to 14:00. It's named for the day, and is due at 20:00 or at 08:00.
pub fn Bank.add_extract(
  self,
  day: Int,
  due: ExtractDeadline = :that_evening,
  other_use: Int = 150,
  not_before: Str? = none,
) {
  (name, date) = ("extract-{day.zero_pad(2)}", "2027-01-{day.zero_pad(2)}")
  levels = [other_use, other_use + 60, other_use + 60, other_use]
  expect @submit_levels("prod", "{date}T10:00", 1, levels).status() == 204

  deadline = match due {
    :that_evening => "{date}T20:00"
    :next_morning => "{samples.at("{date}T00:00").plus(288).date()}T08:00"
  }

  expect @add_job(name, "{date}T11:00", 120, 60, deadline, not_before: not_before).status() == 204
}

// Most tests need only one trial, in January.
pub const trial = "/months/2027-01/trials/idea"

// A plan that moves one job.
pub fn move(job: Str, start: Str) -> Text {
  json.object().object("moves", json.object().put(job, local(start))).finish()
}

pub fn Bank.try_cap(self, msu: Int) -> Reply {
  @otto.put(trial, json.object().object("caps", json.object().put("prod", msu)).finish())
}

pub fn Bank.try_shifts(self, shifts: [(Text, Int)]) -> Reply {
  @otto.put(trial, json.object().put("shifts", Map.of_pairs(shifts)).finish())
}

pub fn expect_conflict(reply: Reply, code: Str, field: Str) {
  expect reply.status() == 409 and reply.text_at("error") == code
  expect reply.text_at("field") == field
}

pub fn expect_bad_predecessor(reply: Reply, job: Str, entry: Str) {
  expect_conflict(reply, "bad_predecessor", "jobs.{job}.after.{entry}")
  expect reply.text_at("message").contains(job) and reply.text_at("message").contains(entry)
}

// One figure from a partition's entry in the report's `work`, as JSON.
pub fn work_figure(reply: Reply, partition: Str, figure: Str) -> Text {
  for number in 0..reply.int_at("work.size") {
    if reply.text_at("work.{number}.partition") == partition {
      return reply.json_at("work.{number}.{figure}")
    }
  }

  panic("the report has every partition's work")
}

data Listed is json.Json {
  job: Text,
  start: Text?,
  finish: Text?,
  slack_minutes: Int?,
  held_by: Text?,
}

// Each of the report's jobs, with its times as the day of the month and the clock.
pub fn timetable(reply: Reply) -> List<Text> {
  json.decode<List<Listed>>(reply.json_at("jobs")).map(listed => {
    slack = if listed.slack_minutes is some(minutes) { ", slack {minutes}" } else { "" }
    held = if listed.held_by is some(name) { ", held by {name}" } else { "" }
    "{listed.job}: {short(listed.start)} to {short(listed.finish)}{slack}{held}"
  })
}

fn short(time: Text?) -> Text {
  if time is some(text) { text[8..16] } else { "never" }
}
