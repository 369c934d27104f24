// Tests of the whole server, which find every route by themselves.
import json
import server/access_test { Customer }
import server/request_search
import server/scenarios
import ./scenes { Bank, add_member, local, logged_in, with_server }

with scenarios

// The bank is the only customer, so this adds a team to it. It sends a working request to each
// route that needs one.
fn set_up_team(name: Str) -> Customer {
  (admin, carla, otto) = (
    logged_in("admin"),
    add_member("{name}-carla", "contracts"),
    add_member("{name}-otto", "operator"),
  )
  bank = Bank { carla, otto }
  for partition in [name, "{name}-spare"] { _ = carla.put("/partitions/{partition}", "") }

  _ = bank.add_product(name, [name])
  _ = bank.submit_levels(name, "2027-01-05T18:00", 4, [50, 150, 50])
  var moves = json.object()
  for job in [name, "{name}-spare"] {
    _ = bank.add_job(job, "2027-01-05T22:00", 240, 50, "2027-01-06T06:00", name)
    moves = moves.put(job, local("2027-01-05T21:00"))
  }

  (start, deadline) = ("2027-01-06T02:00", "2027-01-06T06:00")
  _ = bank.add_job("{name}-next", start, 60, 10, deadline, name, [name], start, 20)

  _ = bank.submit_levels(name, "2027-01-09T00:00", 24, [1, 1])
  _ = otto.delete("/partitions/{name}/readings/2027-01-09")

  plan = json
    .object()
    .object("caps", json.object().put(name, 100).put("{name}-spare", 1))
    .object("moves", moves)
    .object("shifts", json.object().put(name, 60).put("{name}-", -60))
    .object("max_wait_minutes", json.object().put(name, 30).put("{name}-spare", 0))
  expect otto.put("/months/2027-01/trials/{name}", plan.finish()).status() == 200

  Customer {
    people: [carla, otto],
    staff: [admin],
    staff_only: ["/accounts/*"],
    refused: [
      (carla, "POST PUT DELETE /months/*"),
      (carla, "POST DELETE /partitions/:partition/readings/*"),
      (otto, "PUT DELETE /products/*"),
      (otto, "PUT DELETE /partitions/:partition"),
      (admin, "POST PUT DELETE /* except /accounts/* /login /logout /password"),
    ],
  }
}

test "each route refuses strangers and the wrong roles" {
  set_time_limit(5m)
  access_test.run(with_server, set_up_team, [:shared("/*")])
}

test "no sequence of requests breaks a rule or gets a 500" (seed: request_search.Seed) {
  set_time_limit(5m)
  request_search.run(with_server, seed, set_up_team)
}
