import server/scenarios { anonymous }
import ./scenes { account_json, add_member, logged_in, with_server }

with scenarios

test "only the administrator manages accounts" {
  with_server(() => {
    (admin, otto) = (logged_in("admin"), add_member("otto", "operator"))
    expect otto.post("/accounts", account_json("eve", "contracts")).status() == 403
    expect anonymous().post("/accounts", account_json("eve", "contracts")).status() == 401
    expect admin.post("/accounts", account_json("eve", "administrator")).status() == 400
    expect admin.post("/accounts", account_json("otto", "contracts")).status() == 409

    accounts = admin.get("/accounts")
    expect accounts.int_at("accounts.size") == 2
    expect accounts.text_at("accounts.1.role") == "operator"

    expect admin.delete("/accounts/{accounts.text_at("accounts.1.id")}").status() == 204
    expect otto.get("/partitions").status() == 401
  })
}

test "the administrator can't be removed" {
  with_server(() => {
    admin = logged_in("admin")
    id = admin.get("/accounts").text_at("accounts.0.id")
    expect admin.delete("/accounts/{id}").status() == 403
  })
}

test "a new password ends the old sessions" {
  with_server(() => {
    otto = add_member("otto", "operator")
    reply =
      otto.post("/password", `{"old_password":"otto password","new_password":"only mine now"}`)
    expect otto.get("/partitions").status() == 401
    expect otto.with_login(reply).get("/partitions").status() == 200
    expect anonymous().post("/login", "name=otto&password=otto+password", :form).status() == 401
  })
}
