// Draws cars whose episodes may go unrated, and checks that their version gains nothing by it.
import json
import server/scenarios
import /src/mileage { Km }
import ./helpers/comparisons { compared, swapped }
import ./helpers/fleets { add_cars, one_stretch }
import ./helpers/scenes { admin, vehicle, with_no_vehicle_limit }
import ./helpers/stories { Days, Story, log_of }

with scenarios

type Stories = List<Story> where it.size <= 6

// Adds a car that lives the story, and one on "twin" that has the same distance and as many
// episodes as the fault list shows, all of them in its rate.
fn add_car_and_twin(vin: Str, story: Story) {
  expect vehicle(vin).upload(log_of(story, code: vin)).status() == 200
  assigned = admin().get("/vehicles/{vin}").json_at("distance.assigned_km")
  km = json.decode<Map<Text, Km>>(assigned).get("2.0") else 0
  listed = admin().get("/faults?version=2.0&code={vin}")
  episodes = if listed.int_at("total") == 0 { 0 } else { listed.int_at("faults.0.episodes") }
  _ = add_cars("twin-{vin}-", 1, "mild", one_stretch("twin", episodes, km: km))
}

test "whatever its cars do, a version only wins if it would with all its listed faults in its rate" (
  stories: Stories,
  rival_episodes: Days,
) {
  set_time_limit(120s)
  with_no_vehicle_limit(() => {
    _ = add_cars("A", 5, "mild", one_stretch("1.0", rival_episodes))
    _ = add_cars("B", 5, "mild", one_stretch("2.0", 0))
    _ = add_cars("C", 5, "mild", one_stretch("twin", 0))
    for i, story in stories { add_car_and_twin("V{i}", story) }

    twin = admin().get("/comparison?baseline=1.0&candidate=twin")
    listed = twin.int_at("candidate.episodes")
    expect compared().int_at("candidate.episodes") + compared().int_at("candidate.unrated_episodes")
      == listed
    if twin.text_at("verdict") != "candidate_better" {
      expect compared().text_at("verdict") != "candidate_better"
      expect swapped().text_at("verdict") != "baseline_better"
    }
  })
}
