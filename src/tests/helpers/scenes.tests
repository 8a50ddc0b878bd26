// Helpers for the tests that run the real server on a simulated network, disk and clock.
import json
import time
import server/scenarios { Reply, TestClient, as_user }
import /src/main
import /src/mileage { Km }

const admin_token = "an-admin-token-for-the-tests"
pub const admin_setting = "ADMIN_TOKENS=root:{admin_token}"

pub fn with_server(scene: fn()) { scenarios.run(main.main, settings: [admin_setting], scene) }

// This lets a few cars stand for a whole fleet, since each may count for any distance.
pub fn with_no_vehicle_limit(scene: fn()) {
  scenarios.run(main.main, settings: [admin_setting, "MAX_VEHICLE_KM=10000000"], scene)
}

pub fn admin() -> TestClient {
  as_user("admin").with_header("authorization", "Bearer {admin_token}")
}

pub fn register(vin: Str, model: Str = "hatch", climate: Str = "mild") -> Reply {
  admin().put("/vehicles/{vin}", json.object().put("model", model).put("climate", climate).finish())
}

pub fn issue_key(role: Str, name: Str) -> Reply {
  admin().post("/keys", json.object().put("role", role).put("name", name).finish())
}

pub fn client_of(key: Reply) -> TestClient {
  as_user(key.text_at("name")).with_header("authorization", "Bearer {key.text_at("token")}")
}

pub fn client(role: Str, name: Str) -> TestClient { client_of(issue_key(role, name)) }

pub fn define_component(name: Str, supplier: Str, codes: [Text]) -> Reply {
  body = json.object().put("supplier", supplier).put("codes", codes).finish()
  admin().put("/components/{name}", body)
}

pub data Car { vin: Text, client: TestClient }

pub fn vehicle(vin: Str, model: Str = "hatch", climate: Str = "mild") -> Car {
  expect register(vin, model, climate).status() == 201
  Car { vin, client: client("vehicle", vin) }
}

pub fn Car.upload(self, events: [Text]) -> Reply {
  @client.post("/vehicles/{@vin}/events", `{"events":[` + events.join(",") + `]}`)
}

pub fn send(cars: [Car], events: [Text]) {
  for car in cars { expect car.upload(events).status() == 200 }
}

const start_of_2027 = 1_798_761_600

// These write an event as JSON. Hours count from the start of 2027, and a scene begins in March.
fn event(seq: Int, hour: Int, kind: Str) -> json.Writer {
  at = Moment.from_seconds(start_of_2027) + 1h * hour
  json.object().put("type", kind).put("seq", seq).put("at", at)
}

// The hour at which a day of 2026 begins, given as "02-10".
pub fn on(day: Str) -> Int {
  at = time.parse("2026-{day}T00:00:00Z") else panic("that's no day")
  (at.seconds() - start_of_2027) / 3600
}

// The same for a day that's counted from 1 January 2026, which is day 0.
pub fn on_day(number: Int) -> Int { on("01-01") + 24 * number }

pub fn reading(seq: Int, hour: Int, km: Km) -> Text {
  event(seq, hour, "odometer").put("km", km).finish()
}

pub fn install(seq: Int, hour: Int, version: Str, km: Km?) -> Text {
  event(seq, hour, "install").put("km", km).put("version", version).finish()
}

pub fn rollback(seq: Int, hour: Int, version: Str, km: Km?) -> Text {
  event(seq, hour, "rollback").put("km", km).put("version", version).finish()
}

pub fn fault(seq: Int, hour: Int, code: Str, km: Km? = none) -> Text {
  var fields = event(seq, hour, "fault")
  if km is not none { fields = fields.put("km", km) }
  fields.put("code", code).finish()
}
