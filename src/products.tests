import tasks
import server/scenarios
import ./scenes { with_bank }

with scenarios

test "a product is stored, replaced and removed" {
  with_bank(bank => {
    bank.add_partition("dev")
    expect bank.add_product("db2", ["prod", "dev"]).status() == 204
    expect bank.add_product("db2", ["prod"]).status() == 204
    expect bank.otto.get("/products").json_at("products")
      == `[{"name":"db2","partitions":["prod"],"tiers":[{"from_msu":1,"price_per_msu":100.00},{"from_msu":101,"price_per_msu":50.00}]}]`

    expect bank.carla.delete("/partitions/prod").status() == 409
    expect bank.carla.delete("/products/db2").status() == 204
    expect bank.carla.delete("/products/db2").status() == 404
    expect bank.carla.delete("/partitions/prod").status() == 204
  })
}

test "a product's partitions exist, and none is counted twice" {
  with_bank(bank => {
    expect bank.add_product("db2", ["prod", "prod"]).text_at("field") == "partitions"
    expect bank.add_product("db2", []).text_at("field") == "partitions"
    expect bank.add_product("db2", ["prod", "typo"]).text_at("field") == "partitions[1]"
    expect bank.otto.get("/products").int_at("products.size") == 0
  })
}

test "tiers have to give every MSU one price, in whole centavos" {
  with_bank(bank => {
    for tiers in [
      `[]`,
      `[{"from_msu":2,"price_per_msu":1}]`,
      `[{"from_msu":1,"price_per_msu":1},{"from_msu":1,"price_per_msu":2}]`,
      `[{"from_msu":1,"price_per_msu":-1}]`,
      `[{"from_msu":1,"price_per_msu":0.001}]`,
    ] {
      body = "\{\"partitions\":[\"prod\"],\"tiers\":{tiers}}"
      expect bank.carla.put("/products/db2", body).status() == 400
    }
  })
}

test "a partition can't be removed just as a product starts to use it" {
  with_bank(bank => {
    bank.add_partition("dev")
    statuses = simulate(only: [], () => tasks.map_index(2, turn => {
      if turn == 0 {
        bank.add_product("db2", ["dev"]).status()
      } else {
        bank.carla.delete("/partitions/dev").status()
      }
    }))

    expect statuses == [204, 409] or statuses == [409, 204]
  })
}
