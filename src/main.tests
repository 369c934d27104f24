// These tests run the real server on a simulated network, disk and clock.
import server/scenarios { TestClient, anonymous, as_user, kill, start }

fn with_server(scenario: fn()) { scenarios.run(main, scenario) }

fn sign_up(name: Str) -> TestClient {
  as_user(name).with_login(anonymous().post("/join", "name={name}&password={name}+password", :form))
}

test "a partition is saved once, and survives a crash" with scenarios {
  with_server(() => {
    ana = sign_up("ana")
    for _ in 0..2 { expect ana.put("/partitions/prod", "").status() == 204 }
    expect ana.put("/partitions/PROD", "").status() == 404

    kill()
    start([])
    expect ana.get("/partitions").json_at("partitions") == `["prod"]`
  })
}

test "there are at most 100 partitions" with scenarios {
  with_server(() => {
    ana = sign_up("ana")
    for number in 0..100 { expect ana.put("/partitions/p{number}", "").status() == 204 }
    expect ana.put("/partitions/one-more", "").status() == 409
  })
}
