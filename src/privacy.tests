// These cover what the proof leaves out: the handlers, and any route that's added later.
import server/scenarios
import server/two_worlds
import ./tests/helpers/comparisons { comparison_path }
import ./tests/helpers/fleets { add_cars, one_stretch }
import ./tests/helpers/scenes {
  client, define_component, fault, install, reading, send, vehicle, with_no_vehicle_limit,
  with_server,
}
import ./tests/helpers/stories { Story, log_of }

with scenarios

test "no route tells a supplier whether a car has had faults in other codes" {
  set_time_limit(120s)
  two_worlds.run(with_server, worlds => {
    _ = define_component("brakes", "acme", ["C1"])
    _ = define_component("radio", "bolt", ["U1"])
    car = vehicle("V1")
    send(
      [car],
      [
        install(1, 0, "old", 0),
        fault(3, 20, "C1"),
        install(4, 100, "new", 2000),
        reading(6, 200, 4000),
      ],
    )

    _ = worlds.secretly_either(
      owner: client("supplier", "bolt"),
      outsiders: [client("supplier", "acme")],
      () => car.upload([
        fault(2, 10, "U1", 50),
        fault(5, 110, "P9", 2050),
        fault(8, 210, "U1", 4050),
      ]),
      () => car.upload([
        install(2, 10, "old", none),
        install(5, 110, "new", none),
        install(8, 210, "new", none),
      ]),
    )

    for filter in ["", "&code=C1", "&code=U1", "&component=brakes", "&component=radio"] {
      for months in ["", "&match=month", "&first_month=2027-01"] {
        options = "{filter}{months}"
        worlds.also_get([
          "/comparison?baseline=old&candidate=new{options}",
          "/faults?limit=1{options}",
        ])
      }
    }
  })
}

type Hour = Int where 0 <= it <= 1000
type Hours = List<Hour> where 1 <= it.size <= 4
type Troubles = List<(Story, Hours)> where it.size <= 6

test "whenever other codes' faults happen, a supplier's comparison stays the same" (
  troubles: Troubles,
) {
  set_time_limit(120s)
  with_no_vehicle_limit(() => {
    _ = define_component("brakes", "acme", ["C1"])
    _ = add_cars("A", 5, "mild", one_stretch("1.0", 4, "C1"))
    _ = add_cars("B", 5, "mild", one_stretch("2.0", 0))
    _ = add_cars("C", 1, "cold", one_stretch("1.0", 0))  // so that this group can be short
    acme = client("supplier", "acme")
    for i, (story, hours) in troubles {
      car = vehicle("V{i}", climate: ["mild", "cold", "polar"][i % 3])
      last_seq = car.upload(log_of(story, "C1")).int_at("last_seq")
      before = acme.get(comparison_path)
      others = List.filled_by(hours.size, at => fault(last_seq + 1 + at, hours[at], "U1"))
      expect car.upload(others).status() == 200
      expect acme.get(comparison_path).body == before.body and before.status() == 200
    }
  })
}
