// Tries the server with crashes, races, shuffled uploads and every kind of caller.
import tasks
import server/access_test { Customer }
import server/request_search
import server/scenarios { anonymous, power_loss, start }
import ./helpers/scenes {
  admin, client, define_component, fault, install, reading, rollback, vehicle, with_server,
}

with scenarios

fn history() -> List<Text> {
  [
    install(1, 0, "a", 0),
    fault(2, 5, "P1"),
    install(3, 100, "b", 2000),
    fault(4, 105, "P1"),
    fault(5, 40, "P1"),
    rollback(6, 200, "a", 3500),
    fault(7, 200, "P2"),
    reading(8, 300, 4000),
  ]
}

fn expect_whole_history() {
  expect admin().get("/vehicles/V1/events").json_at("events") == "[{history().join(",")}]"
  expect admin().get("/fleet").json_at("distance.assigned_km") == `{"a":2500.0,"b":1500.0}`
  group = admin().get("/comparison?baseline=a&candidate=b")
  expect group.json_at("groups.0.baseline")
    == `{"km":2500.0,"episodes":3,"unrated_episodes":0,"possibly_missing":0}`
  expect group.json_at("groups.0.candidate")
    == `{"km":1500.0,"episodes":1,"unrated_episodes":0,"possibly_missing":0}`
}

type Position = Int where 0 <= it < 8
type Batch = List<Position> where 1 <= it.size <= 4
type Batches = List<Batch> where it.size <= 8

test "the reports are the same however the uploads were ordered, split or repeated" (
  batches: Batches,
) {
  set_time_limit(120s)
  with_server(() => {
    car = vehicle("V1")
    for batch in batches {
      expect car.upload(batch.map(at => history()[at])).status() == 200
    }

    _ = car.upload(history())
    expect_whole_history()
  })
}

test "uploads that overlap and race add each event once" {
  with_server(() => {
    car = vehicle("V1")
    added = simulate(only: [], () => {
      tasks.map_index(3, i => car.upload(history()[2 * i..2 * i + 4]).int_at("added"))
    })

    expect added.sum() == 8
    expect_whole_history()
  })
}

test "of two events that race for one number, only one is accepted" {
  with_server(() => {
    car = vehicle("V1")
    statuses = simulate(only: [], () => {
      tasks.map_index(2, i => car.upload([fault(1, 0, "P{i}")]).status())
    })

    expect statuses.has(200) and statuses.has(409)
  })
}

test "whatever fails, an acknowledged upload is kept, and a retry counts nothing twice" {
  with_server(() => {
    car = vehicle("V1")
    _ = car.upload(history()[4..])
    reply = simulate(() => car.upload(history()[..4]))

    added = car.upload(history()[..4]).int_at("added")
    expect added == 0 or (added == 4 and reply.end is not :status(200))
    power_loss()
    start([])
    expect_whole_history()
  })
}

test "each route admits only its own roles" {
  with_server(() => {
    by_rank = [vehicle("V1").client, client("supplier", "acme"), client("engineer", "ann"), admin()]
    for (method, path, least_rank) in [
      ("GET", "/comparison?baseline=a&candidate=b", 1),
      ("GET", "/components", 1),
      ("GET", "/faults", 1),
      ("GET", "/fleet", 2),
      ("GET", "/vehicles/V1", 2),
      ("GET", "/vehicles/V1/events", 2),
      ("PUT", "/vehicles/V1", 3),
      ("PUT", "/components/brakes", 3),
      ("DELETE", "/components/brakes", 3),
      ("GET", "/keys", 3),
      ("POST", "/keys", 3),
      ("DELETE", "/keys/1", 3),
    ] {
      expect anonymous().call(method, path, "").status() == 401
      for rank, caller in by_rank {
        expect (caller.call(method, path, "").status() == 403) == (rank < least_rank)
      }
    }
  })
}

fn set_up(name: Str) -> Customer {
  car = vehicle(name)
  _ = define_component(name, "co-{name}", [name])
  _ = car.upload(history()[4..])
  _ = car.upload(history()[..4])
  _ = admin().get("/comparison?baseline=a&candidate=b")
  Customer {
    people: [
      admin(),
      client("engineer", "eng-{name}"),
      client("supplier", "co-{name}"),
      car.client,
    ],
  }
}

test "no request panics or breaks a rule" (seed: request_search.Seed) {
  set_time_limit(5m)
  request_search.run(with_server, seed, set_up)
}
