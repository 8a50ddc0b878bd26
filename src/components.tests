import server/scenarios
import ./tests/helpers/scenes { admin, client, define_component, with_server }

with scenarios

test "a code belongs to one component at a time" {
  with_server(() => {
    expect define_component("brakes", "acme", ["C1", "C2", "C1"]).status() == 201
    expect define_component("radio", "bolt", ["C2"]).text_at("error") == "code_taken"
    expect define_component("brakes", "acme", ["C1"]).status() == 200
    expect define_component("radio", "bolt", ["C2"]).status() == 201

    expect admin().delete("/components/brakes").status() == 204
    expect admin().delete("/components/brakes").status() == 404
    expect define_component("radio", "bolt", ["C1", "C2"]).status() == 200
  })
}

test "a supplier's list has only its own components" {
  with_server(() => {
    _ = define_component("brakes", "acme", ["C1"])
    _ = define_component("radio", "acme2", ["U1"])
    expect client("supplier", "acme").get("/components?limit=1").body
      == `{"components":[{"name":"brakes","supplier":"acme","codes":["C1"]}],"next":null}`
    expect client("engineer", "acme").get("/components").int_at("components.size") == 2
  })
}

test "a supplier's pages skip another's components, and end with its own last one" {
  with_server(() => {
    for (name, supplier) in [("a", "acme"), ("b", "bolt"), ("c", "acme"), ("d", "bolt")] {
      _ = define_component(name, supplier, ["P{name}"])
    }

    acme = client("supplier", "acme")
    first = acme.get("/components?limit=1")
    expect first.json_at("components") == `[{"name":"a","supplier":"acme","codes":["Pa"]}]`
    expect acme.get("/components?limit=1&from={first.text_at("next")}").body
      == `{"components":[{"name":"c","supplier":"acme","codes":["Pc"]}],"next":null}`
  })
}
