import server/scenarios { day, move_clock }
import ./tests/helpers/fleets { start_cars }
import ./tests/helpers/scenes {
  admin, client, define_component, fault, install, on, on_day, reading, rollback, send, vehicle,
  with_server,
}

with scenarios

// Acme's brakes have C1, Bolt's radio has U7, and no component has P9.
fn set_up_faults() {
  _ = define_component("brakes", "acme", ["C1", "C2"])
  _ = define_component("radio", "bolt", ["U7"])
  _ = vehicle("V1").upload([install(1, 0, "a", 0), fault(2, 1, "C1"), fault(3, 2, "U7")])
  _ = vehicle("V2")
    .upload([fault(1, 0, "P9"), install(2, 1, "a", 0), fault(3, 2, "U7"), reading(4, 3, 50)])
}

test "an engineer sees every code, even with no version or component" {
  with_server(() => {
    set_up_faults()
    ann = client("engineer", "ann")
    expect ann.get("/faults").json_at("faults.0")
      == `{"version":"a","code":"U7","component":"radio","vehicles":2,"episodes":2,"rated_episodes":1,"version_episodes":3,"share_percent":66.7}`
    expect ann.get("/faults?skip=2&limit=1").json_at("faults")
      == `[{"version":null,"code":"P9","component":null,"vehicles":1,"episodes":1,"rated_episodes":0,"version_episodes":1,"share_percent":100.0}]`
    expect ann.get("/faults?skip=9").body == `{"faults":[],"total":3}`
    for (filter, total) in [("version=a", 2), ("component=brakes", 1), ("code=P9", 1)] {
      expect ann.get("/faults?{filter}").int_at("total") == total
    }
  })
}

test "a supplier sees only its own codes, and can't tell which others exist" {
  with_server(() => {
    set_up_faults()
    acme = client("supplier", "acme")
    listed = acme.get("/faults")
    expect listed.int_at("total") == 1 and listed.text_at("faults.0.code") == "C1"
    expect acme.get("/faults?component=brakes&code=C1").body == listed.body
    expect client("supplier", "newcomer").get("/faults").int_at("total") == 0

    absent = acme.get("/faults?component=wings")
    expect absent.status() == 404
    for filter in ["component=radio", "code=U7", "code=P9", "code=X", "component=brakes&code=U7"] {
      expect acme.get("/faults?{filter}").body == absent.body
    }
  })
}

test "a supplier that loses a component stops seeing its codes" {
  with_server(() => {
    set_up_faults()
    _ = define_component("brakes", "bolt", ["C1"])
    expect client("supplier", "acme").get("/faults").int_at("total") == 0
    expect client("supplier", "bolt").get("/faults").int_at("total") == 2
  })
}

test "a fault that's uploaded weeks after an update belongs to the old version" {
  with_server(() => {
    car = vehicle("V1")
    _ = car.upload([install(1, 0, "a", 0), install(2, 10, "b", 100), reading(3, 20, 200)])
    move_clock(day * 40)
    _ = car.upload([fault(4, 5, "P1")])
    listed = client("engineer", "ann").get("/faults")
    expect listed.int_at("total") == 1 and listed.text_at("faults.0.version") == "a"
    expect listed.int_at("faults.0.rated_episodes") == 1
  })
}

test "a car's faults with no version share a row, whichever versions their gaps followed" {
  with_server(() => {
    log = [install(1, 0, "a", 0), fault(3, 1, "P1"), install(4, 50, "b", 9), fault(6, 51, "P1")]
    _ = vehicle("V1").upload(log)
    expect client("engineer", "ann").get("/faults").json_at("faults")
      == `[{"version":null,"code":"P1","component":null,"vehicles":1,"episodes":2,"rated_episodes":0,"version_episodes":2,"share_percent":100.0}]`
  })
}

test "a period lists the episodes that began in it, and counts each car once" {
  with_server(() => {
    _ = vehicle("V1").upload([install(1, on("01-01"), "a", 0), fault(2, on("01-10"), "P1")])
    _ = vehicle("V2").upload([
      install(1, on("01-01"), "a", 0),
      fault(2, on("02-01") - 1, "P2"),
      fault(3, on("02-01"), "P1"),
      fault(4, on("02-01") + 1, "P2"),
      reading(5, on("03-05"), 900),
      fault(6, on("04-01") - 1, "P1"),
      fault(7, on("04-01"), "P3"),
    ])

    ann = client("engineer", "ann")
    expect ann.get("/faults?first_month=2026-02&last_month=2026-03").json_at("faults")
      == `[{"version":"a","code":"P1","component":null,"vehicles":1,"episodes":2,"rated_episodes":1,"version_episodes":2,"share_percent":100.0}]`
    expect ann.get("/faults?last_month=2026-01").int_at("total") == 2
    expect ann.get("/faults?first_month=2026-02&code=P3").int_at("total") == 1
    expect ann.get("/faults?first_month=2026-05").body == `{"faults":[],"total":0}`
    expect ann.get("/faults?first_month=0000-01&last_month=9999-12").body == ann.get("/faults").body
  })
}

test "of two faults at the moment of a rollback, only the one before its reading is rated" {
  with_server(() => {
    send(start_cars("V", 1, "2.0"), [
      fault(2, on_day(10), "P1"),
      reading(3, on_day(10), 500),
      fault(4, on_day(10), "P2"),
      rollback(5, on_day(10), "1.0", 500),
      reading(6, on_day(20), 900),
    ])

    listed = admin().get("/faults")
    expect listed.int_at("total") == 2
    for (row, code, rated) in [("faults.0", "P1", 1), ("faults.1", "P2", 0)] {
      expect listed.text_at("{row}.code") == code and listed.text_at("{row}.version") == "2.0"
      expect listed.int_at("{row}.episodes") == 1 and listed.int_at("{row}.rated_episodes") == rated
    }

    expect admin().get("/fleet").json_at("distance.assigned_km") == `{"2.0":500.0,"1.0":400.0}`
  })
}

// Acme's engine has P1, and one car has both P1 and p1.
fn set_up_engine() {
  _ = define_component("engine", "acme", ["P1"])
  send(start_cars("V", 1, "1.0"), [fault(2, on_day(10), "P1"), fault(3, on_day(10), "p1")])
}

test "codes and suppliers are compared exactly, and an empty code or component is ignored" {
  with_server(() => {
    set_up_engine()
    whole = admin().get("/faults")
    expect whole.int_at("faults.size") == 2
    expect whole.text_at("faults.1.code") == "p1" and whole.json_at("faults.1.component") == "null"

    acme = client("supplier", "acme")
    for own in [acme.get("/faults"), acme.get("/faults?code=&component=")] {
      expect own.int_at("faults.size") == 1 and own.text_at("faults.0.code") == "P1"
    }

    expect client("supplier", "Acme").get("/faults").int_at("faults.size") == 0
  })
}

test "a deleted component's faults are still listed, but not for its supplier" {
  with_server(() => {
    set_up_engine()
    acme = client("supplier", "acme")
    expect admin().delete("/components/engine").status() == 204
    expect acme.get("/faults").int_at("faults.size") == 0
    expect acme.get("/faults?code=P1").status() == 404

    whole = admin().get("/faults")
    expect whole.int_at("faults.size") == 2
    for row in 0..2 { expect whole.json_at("faults.{row}.component") == "null" }
  })
}
