import json { Json }
import tasks
import server/scenarios { TestClient, anonymous, move_clock, start }
import ./scenes { account_json, add_member, logged_in, trial, with_january, with_server }

with scenarios

test "only the administrator manages accounts" {
  with_server(() => {
    (admin, otto) = (logged_in("admin"), add_member("otto", "operator"))
    expect otto.post("/accounts", account_json("eve", "contracts")).status() == 403
    expect anonymous().post("/accounts", account_json("eve", "contracts")).status() == 401
    expect admin.post("/accounts", account_json("eve", "administrator")).status() == 400
    expect admin.post("/accounts", account_json("otto", "contracts")).status() == 409

    accounts = admin.get("/accounts")
    expect accounts.int_at("accounts.size") == 2
    expect accounts.text_at("accounts.1.role") == "operator"

    expect admin.delete("/accounts/{accounts.text_at("accounts.1.id")}").status() == 204
    expect otto.get("/partitions").status() == 401
  })
}

test "the only administrator can't be removed" {
  with_server(() => {
    admin = logged_in("admin")
    id = admin.get("/accounts").text_at("accounts.0.id")
    expect admin.delete("/accounts/{id}").status() == 403
  })
}

fn restart_with_administrator(name: Str) {
  start(["ADMIN_NAME={name}", "ADMIN_PASSWORD={name} password"])
}

fn path_of(name: Str) -> Text {
  reply = anonymous().post("/login", "name={name}&password={name}+password", :form)
  "/accounts/{reply.text_at("id")}"
}

fn names_seen_by(administrator: TestClient) -> List<Text> {
  json.decode<AccountList>(administrator.get("/accounts").body).accounts.map(each => each.name)
}

test "what members stored stays when their accounts are removed" {
  with_january(bank => {
    bank.add_ledger()
    reported = bank.try_cap(100)
    expect reported.status() == 200

    admin = logged_in("admin")
    for name in ["carla", "otto"] { expect admin.delete(path_of(name)).status() == 204 }
    for removed in [bank.carla, bank.otto] { expect removed.get("{trial}/report").status() == 401 }
    expect admin.get("{trial}/report").body == reported.body
  })
}

test "a new administrator can remove an earlier one for good" {
  with_server(() => {
    (admin, otto) = (logged_in("admin"), add_member("otto", "operator"))
    restart_with_administrator("bea")
    bea = logged_in("bea")
    expect bea.get("/accounts").text_at("accounts.2.role") == "administrator"
    expect bea.put("/partitions/prod", "").status() == 403
    expect bea.post("/accounts", account_json("carla", "contracts")).status() == 201
    expect admin.delete(path_of("bea")).status() == 403
    expect bea.delete(path_of("bea")).status() == 403
    expect otto.delete(path_of("admin")).status() == 403
    expect bea.delete(path_of("admin")).status() == 204

    for name in ["bea", "admin", "Admin"] {
      expect admin.get("/accounts").status() == 401
      restart_with_administrator(name)
      expect anonymous().post("/login", "name=admin&password=admin+password", :form).status() == 401
      expect names_seen_by(bea) == ["otto", "bea", "carla"]
    }
  })
}

test "an administrator can remove just the earlier ones, even if the clock was set back" {
  with_server(() => {
    names: List<Text> = ["admin", "zoe", "bea"]
    for name in names[1..] {
      move_clock(-24h)
      restart_with_administrator(name)
    }

    (remover, removed) = (each(0..3), each(0..3))
    status = logged_in(names[remover]).delete(path_of(names[removed])).status()
    expect status == if removed < remover { 204 } else { 403 }
  })
}

test "one administrator remains when they all remove each other at once" {
  with_server(() => {
    names: List<Text> = ["admin", "bea", "caio"]
    for name in names[1..] { restart_with_administrator(name) }

    (clients, paths) = (names.map(name => logged_in(name)), names.map(name => path_of(name)))
    _ = simulate(
      only: [],
      () => tasks.map_index(9, pair => clients[pair / 3].delete(paths[pair % 3])),
    )
    expect names_seen_by(clients[2]) == ["caio"]
  })
}

test "a new password ends the old sessions" {
  with_server(() => {
    otto = add_member("otto", "operator")
    reply =
      otto.post("/password", `{"old_password":"otto password","new_password":"only mine now"}`)
    expect otto.get("/partitions").status() == 401
    expect otto.with_login(reply).get("/partitions").status() == 200
    expect anonymous().post("/login", "name=otto&password=otto+password", :form).status() == 401
  })
}
