import server/scenarios { anonymous, kill, start }
import ./scenes { add_member, logged_in, with_server }

with scenarios

test "a partition is saved once, and survives a crash" {
  with_server(() => {
    carla = add_member("carla", "contracts")
    for _ in 0..2 { expect carla.put("/partitions/prod", "").status() == 204 }
    expect carla.put("/partitions/PROD", "").status() == 404

    kill()
    start([])
    expect carla.get("/partitions").json_at("partitions") == `["prod"]`
  })
}

test "there are at most 100 partitions" {
  with_server(() => {
    carla = add_member("carla", "contracts")
    for number in 0..100 {
      expect carla.put("/partitions/p{number}", "").status() == 204
    }

    expect carla.put("/partitions/one-more", "").status() == 409
  })
}

test "only contract staff add partitions" {
  with_server(() => {
    expect add_member("otto", "operator").put("/partitions/prod", "").status() == 403
    expect logged_in("admin").put("/partitions/prod", "").status() == 403
    expect anonymous().get("/partitions").status() == 401
  })
}
