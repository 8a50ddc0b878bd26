import server/scenarios { day, kill, move_clock, start }
import ./tests/helpers/fleets { start_cars }
import ./tests/helpers/scenes {
  admin, client, install, on_day, reading, rollback, send, vehicle, with_server,
}

with scenarios

test "distance is uncertain until the install that's missing arrives, weeks later" {
  with_server(() => {
    car = vehicle("V1")
    ann = client("engineer", "ann")
    _ = car.upload([install(1, 0, "a", 20), reading(3, 10, 320.5)])
    waiting = ann.get("/vehicles/V1")
    expect waiting.json_at("running") == "null" and waiting.int_at("missing.0.from") == 2
    expect waiting.json_at("distance.assigned_km") == `{}`
    expect waiting.json_at("distance.uncertain_km")
      == `{"before_first_reading":20.0,"missing_events":300.5}`

    move_clock(day * 30)
    kill()
    start([])
    _ = car.upload([install(2, 5, "b", 120)])
    settled = ann.get("/vehicles/V1")
    expect settled.text_at("running") == "b" and settled.int_at("missing.size") == 0
    expect settled.json_at("distance.assigned_km") == `{"a":100.0,"b":200.5}`
    expect settled.json_at("distance.uncertain_km") == `{"before_first_reading":20.0}`
    expect settled.json_at("distance.total_km") == "320.5"
  })
}

test "the fleet's report adds up its vehicles" {
  with_server(() => {
    _ = vehicle("V1").upload([install(1, 0, "b", 0), rollback(2, 5, "a", 70), reading(3, 9, 100)])
    _ = vehicle("V2").upload([install(1, 0, "b", 0), reading(2, 5, 10), reading(4, 9, 15)])
    _ = vehicle("silent")

    fleet = client("engineer", "ann").get("/fleet")
    expect fleet.int_at("vehicles") == 3 and fleet.int_at("vehicles_missing_events") == 1
    expect fleet.json_at("running") == `{"a":1}` and fleet.json_at("rollbacks_from") == `{"b":1}`
    expect fleet.json_at("distance.assigned_km") == `{"b":80.0,"a":30.0}`
    expect fleet.json_at("distance.uncertain_km.missing_events") == "5.0"
    expect fleet.json_at("distance.total_km") == "115.0"
  })
}

test "a rollback counts only once it's known to have left another version" {
  with_server(() => {
    cars = start_cars("V", 3, "2.0")
    send(cars[..1], [rollback(2, on_day(10), "1.0", 500)])
    send(cars[1..2], [rollback(2, on_day(10), "2.0", 500)])
    send(cars[2..], [rollback(3, on_day(10), "1.0", 500)])
    fleet = admin().get("/fleet")
    expect fleet.json_at("running") == `{"1.0":2,"2.0":1}`
    expect fleet.json_at("rollbacks_from") == `{"2.0":1}`

    send(cars[2..], [reading(2, on_day(5), 200)])
    expect admin().get("/fleet").json_at("rollbacks_from") == `{"2.0":2}`
  })
}
