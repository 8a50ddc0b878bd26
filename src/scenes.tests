// Helpers for the tests that run the real server on a simulated network, disk and clock.
import json
import server/scenarios { Reply, TestClient, as_user }
import ./main

const admin_token = "an-admin-token-for-the-tests"

pub fn with_server(scene: fn()) {
  scenarios.run(main.main, settings: ["ADMIN_TOKENS=root:{admin_token}"], scene)
}

pub fn admin() -> TestClient {
  as_user("admin").with_header("authorization", "Bearer {admin_token}")
}

pub fn register(vin: Str, model: Str = "hatch", climate: Str = "mild") -> Reply {
  admin().put("/vehicles/{vin}", json.object().put("model", model).put("climate", climate).finish())
}

pub fn issue_key(role: Str, name: Str) -> Reply {
  admin().post("/keys", json.object().put("role", role).put("name", name).finish())
}

pub fn client_of(key: Reply) -> TestClient {
  as_user(key.text_at("name")).with_header("authorization", "Bearer {key.text_at("token")}")
}

pub fn client(role: Str, name: Str) -> TestClient { client_of(issue_key(role, name)) }
