// Fleets whose faults come with `km`.
import server/scenarios
import ./rollout { compared }
import ./scenes { admin, fault, on_day, reading, send, start_cars, with_server }

with scenarios

test "a worse version doesn't win while its rival's routine readings are late" {
  set_time_limit(120s)
  with_server(() => {
    (on_old, on_new) = (start_cars("A", 1000, "1.0"), start_cars("B", 100, "2.0"))
    send(on_old[..100] + on_new[..50], [fault(2, on_day(10), "P1", 500)])
    send(on_new[..50], [reading(3, on_day(20), 1000)])
    send(on_new[50..], [reading(2, on_day(20), 1000)])
    for reply in [compared(), compared("&match=month")] {
      expect reply.text_at("verdict") == "not_enough_distance"
      expect reply.json_at("groups.0.baseline")
        == `{"km":0.0,"episodes":0,"unrated_episodes":100,"possibly_missing":0}`
    }

    expect admin().get("/vehicles/A0/events").json_at("events.1.km") == "500.0"

    send(on_old[..100], [reading(3, on_day(20), 1000)])
    send(on_old[100..], [reading(2, on_day(20), 1000)])
    for reply in [compared(), compared("&match=month")] {
      expect reply.text_at("verdict") == "baseline_better"
        and reply.json_at("ratio.estimate") == "5.0"
    }
  })
}
