import server/scenarios
import ./mileage { Km }
import ./tests/helpers/scenes {
  Car, admin, client, fault, install, reading, rollback, vehicle, with_server,
}

with scenarios

test "each kind of event reads back as it was sent" {
  with_server(() => {
    sent = [install(1, 0, "a", 0), fault(2, 1, "P1"), rollback(3, 2, "old", 5), reading(4, 3, 9)]
    expect vehicle("V1").upload(sent).int_at("added") == 4

    ann = client("engineer", "ann")
    first = ann.get("/vehicles/V1/events?limit=3")
    for i in 0..3 { expect first.json_at("events.{i}") == sent[i] }
    expect ann.get("/vehicles/V1/events?from={first.text_at("next")}").json_at("events.0")
      == sent[3]
    expect ann.get("/vehicles/V2/events").status() == 404
  })
}

test "the receipt says what was repeated, and what's still missing" {
  with_server(() => {
    car = vehicle("V1")
    early = car.upload([reading(5, 9, 90), reading(1, 0, 0)])
    expect early.json_at("missing") == `[{"from":2,"through":4}]`

    late = car.upload([reading(1, 0, 0), reading(2, 1, 10), reading(2, 1, 10)])
    expect late.body == `{"added":1,"repeated":2,"last_seq":5,"missing":[{"from":3,"through":4}]}`
  })
}

test "a number can't be given to another event, and none of that upload is saved" {
  with_server(() => {
    car = vehicle("V1")
    _ = car.upload([fault(1, 0, "P1")])
    expect car.upload([reading(2, 1, 10), fault(1, 0, "P2")]).text_at("error") == "seq_reused"
    expect car.upload([reading(2, 1, 10), reading(2, 1, 11)]).status() == 409
    expect car.upload([reading(2, 1, 12)]).int_at("added") == 1
  })
}

test "an event from a clock that's plainly wrong is refused" {
  with_server(() => {
    car = vehicle("V1")
    for at in ["1970-01-01T00:00:09Z", "2000-12-31T23:59:59Z", "2027-03-01T10:30:00Z"] {
      expect car.upload([`{"seq":1,"type":"odometer","km":1,"at":"` + at + `"}`]).text_at("error")
        == "bad_time"
    }

    expect car.upload([`{"seq":1,"type":"odometer","km":1,"at":"2027-03-01T09:30:00Z"}`]).status()
      == 200
  })
}

test "a malformed event is refused" {
  with_server(() => {
    car = vehicle("V1")
    expect car.upload([]).status() == 400
    for fields in [
      `"seq":0,"type":"odometer","km":1`,
      `"seq":200001,"type":"odometer","km":1`,
      `"seq":1,"type":"odometer"`,
      `"seq":1,"type":"odometer","km":-1`,
      `"seq":1,"type":"odometer","km":1.25`,
      `"seq":1,"type":"odometer","km":1,"version":"a"`,
      `"seq":1,"type":"install"`,
      `"seq":1,"type":"fault","code":"P1","version":"a"`,
      `"seq":1,"type":"fault","code":"P1","km":-1`,
      `"seq":1,"type":"wash"`,
    ] {
      expect car.upload([`{"at":"2027-01-01T00:00:00Z",` + fields + `}`]).status() == 400
    }
  })
}

test "only the vehicle itself adds to its log" {
  with_server(() => {
    car = vehicle("V1")
    for other in [
      vehicle("V2").client,
      client("supplier", "V1"),
      client("engineer", "V1"),
      admin(),
    ] {
      expect Car { ..car, client: other }.upload([reading(1, 0, 0)]).status() == 403
    }
  })
}

test "a vehicle that's out of quota for new codes and gaps can still fill a gap" {
  with_server(() => {
    car = vehicle("V1")
    _ = car.upload([install(1, 0, "a", 0), fault(10_001, 0, "P")])
    for batch in 0..5 {
      reply =
        car.upload(List.filled_by(1000, i => fault(2000 * batch + 2 * i + 2, 0, "P{batch}-{i}")))
      expect if batch < 4 { reply.status() == 200 } else { reply.text_at("error") == "over_quota" }
    }

    expect car.upload([reading(3, 0, 0)]).int_at("added") == 1
  })
}

test "a car fits its quota with 20 codes and an update every month for 15 years" {
  with_server(() => {
    car = vehicle("V1")
    for month in 0..180 {
      (seq, hour) = (21 * month + 1, 731 * (month - 180))
      faults = List.filled_by(20, i => fault(seq + 1 + i, hour + 1, "P{i}"))
      expect car.upload([install(seq, hour, "v{month}", Km(1000 * month))] + faults).status() == 200
    }
  })
}
