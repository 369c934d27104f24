import json
import tasks
import server/scenarios { TestClient }
import ./scenes { with_bank }

with scenarios

// Returns part of what's stored for prod on a day, as JSON.
fn stored(client: TestClient, date: Str, from: Int, to: Int) -> Text {
  day = json.decode<DayReply>(client.get("/partitions/prod/readings/{date}").body)
  json.encode(copy day.msu[from..to])
}

test "a reading fills its intervals, across midnight, and a later one corrects it" {
  with_bank(bank => {
    expect bank.submit("prod", "2027-01-05T23:50", 15, [7, 9]).status() == 204
    expect stored(bank.otto, "2027-01-05", 285, 288) == "[null,7,7]"
    expect stored(bank.otto, "2027-01-06", 0, 5) == "[7,9,9,9,null]"

    expect bank.submit("prod", "2027-01-06T00:05", 5, [0]).status() == 204
    expect stored(bank.carla, "2027-01-06", 0, 5) == "[7,0,9,9,null]"

    expect bank.otto.delete("/partitions/prod/readings/2027-01-06").status() == 204
    expect bank.otto.get("/partitions/prod/readings/2027-01-06").status() == 404
    expect stored(bank.otto, "2027-01-05", 285, 288) == "[null,7,7]"
  })
}

test "bad readings are refused" {
  with_bank(bank => {
    expect bank.submit("unknown", "2027-01-05T00:00", 5, [1]).status() == 404
    expect bank.submit("prod", "2027-01-05T00:01", 5, [1]).text_at("field") == "start"
    expect bank.submit("prod", "2027-01-05T00:00", 7, [1]).text_at("field") == "interval_minutes"
    expect bank.submit("prod", "2027-01-05T00:00", 5, [1, -1]).text_at("field") == "msu[1]"
    expect bank.submit("prod", "2027-01-05T00:00", 5, [100_001]).text_at("field") == "msu[0]"
    expect bank.submit("prod", "2027-01-05T00:00", 5, []).status() == 400
    expect bank.submit("prod", "2027-01-05T00:00", 60, [1; 62 * 24 + 1]).status() == 400
    expect bank.submit("prod", "2999-12-31T23:55", 10, [1]).status() == 400
    expect bank.otto.get("/partitions/prod/readings/2027-01-05").status() == 404
  })
}

test "a reading can cover an hour, and no more" {
  with_bank(bank => {
    for minutes in [65, 1440] {
      reply = bank.submit("prod", "2027-01-05T00:00", minutes, [1])
      expect reply.status() == 400 and reply.text_at("field") == "interval_minutes"
    }

    expect bank.otto.get("/partitions/prod/readings/2027-01-05").status() == 404
    expect bank.submit("prod", "2027-01-05T00:00", 60, [1]).status() == 204
    expect stored(bank.otto, "2027-01-05", 11, 13) == "[1,null]"
  })
}

test "readings that arrive together for one day are all kept" {
  with_bank(bank => {
    _ = simulate(only: [], () => {
      tasks.map_index(3, hour => bank.submit("prod", "2027-01-05T0{hour}:00", 60, [hour + 1]))
    })

    expect stored(bank.otto, "2027-01-05", 11, 13) == "[1,2]"
    expect stored(bank.otto, "2027-01-05", 35, 37) == "[3,null]"
  })
}

test "whatever fails, readings are saved whole or not at all, and acknowledged ones are kept" {
  with_bank(bank => {
    reply = simulate(() => bank.submit("prod", "2027-01-05T23:55", 5, [1, 2]))
    has_first = bank.otto.get("/partitions/prod/readings/2027-01-05").status() == 200
    has_second = bank.otto.get("/partitions/prod/readings/2027-01-06").status() == 200
    expect has_first == has_second
    if reply.end is :status(204) { expect has_first }
  })
}

test "a partition that has readings can't be removed" {
  with_bank(bank => {
    _ = bank.submit("prod", "2027-01-05T00:00", 5, [1])
    expect bank.carla.delete("/partitions/prod").status() == 409
    _ = bank.otto.delete("/partitions/prod/readings/2027-01-05")
    expect bank.carla.delete("/partitions/prod").status() == 204
    expect bank.carla.delete("/partitions/prod").status() == 404
  })
}
