import server/scenarios { anonymous, kill, start }
import ./tests/helpers/scenes { register, with_server }

test "a vehicle is registered once, and is still there after a crash" with scenarios {
  with_server(() => {
    expect register("V1").status() == 201
    kill()
    start([])
    corrected = register("V1", climate: "cold")
    expect corrected.status() == 200 and corrected.text_at("climate") == "cold"
  })
}

test "a stranger or a bad name is refused" with scenarios {
  with_server(() => {
    expect anonymous().put("/vehicles/V1", `{"model":"hatch","climate":"mild"}`).status() == 401
    expect register("V1", model: "").text_at("field") == "model"
    expect register("V1", climate: "very cold").text_at("field") == "climate"
    expect register("V".repeat(65)).status() == 404
  })
}
