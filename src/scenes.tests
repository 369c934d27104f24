// Helpers for the tests that run the real server on a simulated network, disk and clock.
import json
import server/scenarios { TestClient, anonymous, as_user }
import ./main

pub fn with_server(scene: fn()) {
  scenarios.run(main.main, settings: ["ADMIN_NAME=admin", "ADMIN_PASSWORD=admin password"], scene)
}

pub fn logged_in(name: Str) -> TestClient {
  reply = anonymous().post("/login", "name={name}&password={name}+password", :form)
  as_user(name).with_login(reply)
}

pub fn account_json(name: Str, role: Str) -> Text {
  json.object().put("name", name).put("password", "{name} password").put("role", role).finish()
}

pub fn add_member(name: Str, role: Str) -> TestClient {
  expect logged_in("admin").post("/accounts", account_json(name, role)).status() == 201
  logged_in(name)
}
