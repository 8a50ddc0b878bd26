// Fleets whose faults come with `km`.
import server/scenarios
import ./helpers/comparisons { compared, comparison_path }
import ./helpers/fleets { start_cars }
import ./helpers/scenes {
  admin, client, define_component, fault, install, on_day, reading, rollback, send, with_server,
}

with scenarios

test "a worse version doesn't win while its rival's routine readings are late" {
  set_time_limit(120s)
  with_server(() => {
    (on_old, on_new) = (start_cars("A", 1000, "1.0"), start_cars("B", 100, "2.0"))
    send(on_old[..100] + on_new[..50], [fault(2, on_day(10), "P1", 500)])
    send(on_new[..50], [reading(3, on_day(20), 1000)])
    send(on_new[50..], [reading(2, on_day(20), 1000)])
    for reply in [compared(), compared("&match=month")] {
      expect reply.text_at("verdict") == "not_enough_distance"
      expect reply.json_at("groups.0.baseline")
        == `{"km":0.0,"episodes":0,"unrated_episodes":100,"possibly_missing":0}`
    }

    expect admin().get("/vehicles/A0/events").json_at("events.1.km") == "500.0"

    send(on_old[..100], [reading(3, on_day(20), 1000)])
    send(on_old[100..], [reading(2, on_day(20), 1000)])
    for reply in [compared(), compared("&match=month")] {
      expect reply.text_at("verdict") == "baseline_better"
        and reply.json_at("ratio.estimate").to_float() == 5.0
    }
  })
}

test "two faults that are logged with a rollback are both rated, whichever comes first" {
  (first, second) = each(("U1", "P1"), ("P1", "U1"))
  with_server(() => {
    _ = define_component("engine", "acme", ["P1"])
    cars = start_cars("V", 100, "1.0")
    send(cars[..10], [fault(2, on_day(4), "P1")])
    for i, car in cars {
      seq = if i < 10 { 3 } else { 2 }
      var log: List<Text> = [install(seq, on_day(40), "2.0", 2000)]
      if i < 60 {
        log.push(fault(seq + 1, on_day(50), first, 2500))
        log.push(fault(seq + 2, on_day(50), second, 2500))
        log.push(rollback(seq + 3, on_day(50), "1.0", 2500))
      }

      send([car], log + [reading(seq + log.size, on_day(60), 3000)])
    }

    for reply in [compared("&code=P1"), client("supplier", "acme").get(comparison_path)] {
      expect reply.text_at("verdict") == "baseline_better"
      expect reply.json_at("groups.0.candidate")
        == `{"km":70000.0,"episodes":60,"unrated_episodes":0,"possibly_missing":0}`
    }

    expect compared().int_at("candidate.episodes") == 120
  })
}
