import server/scenarios { count_writes_containing }
import ./tests/helpers/scenes {
  Car, admin, client, client_of, install, issue_key, on_day, reading, register, with_server,
}

with scenarios

test "a key signs its holder in until it's revoked" {
  with_server(() => {
    key = issue_key("engineer", "ann")
    ann = client_of(key)
    expect ann.get("/keys").status() == 403

    path = "/keys/{key.text_at("id")}"
    expect admin().delete(path).status() == 204
    expect ann.get("/keys").status() == 401
    expect admin().delete(path).status() == 404
  })
}

test "a token is neither saved nor listed" {
  with_server(() => {
    token = issue_key("supplier", "acme").text_at("token")
    listed = admin().get("/keys")
    expect listed.text_at("keys.0.name") == "acme" and not listed.contains(token)
    expect count_writes_containing("acme") > 0 and count_writes_containing(token) == 0
  })
}

test "no key makes an admin" {
  with_server(() => {
    expect issue_key("admin", "eve").status() == 400
    expect client("engineer", "root").post("/keys", `{"role":"engineer","name":"eve"}`).status()
      == 403
  })
}

test "a vehicle gets a key only once it's registered" {
  with_server(() => {
    expect issue_key("vehicle", "V1").text_at("error") == "unknown_vehicle"
    _ = register("V1")
    expect issue_key("vehicle", "V1").status() == 201
  })
}

test "a car's two keys add to one log, and revoking one leaves the other" {
  with_server(() => {
    _ = register("V1")
    keys = List.filled_by(2, _ => issue_key("vehicle", "V1"))
    first = Car { vin: "V1", client: client_of(keys[0]) }
    second = Car { vin: "V1", client: client_of(keys[1]) }
    log = [install(1, on_day(0), "1.0", 0), reading(2, on_day(10), 500)]
    expect first.upload(log[..1]).int_at("added") == 1
    again = second.upload(log[..1])
    expect again.int_at("added") == 0 and again.int_at("repeated") == 1

    expect admin().delete("/keys/{keys[0].text_at("id")}").status() == 204
    expect first.upload(log).status() == 401
    rest = second.upload(log)
    expect rest.int_at("added") == 1 and rest.int_at("repeated") == 1
  })
}
