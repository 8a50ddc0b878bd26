// These cover what the proof leaves out: the handlers, and any route that's added later.
import server/scenarios
import server/two_worlds
import ./tests/helpers/scenes {
  client, define_component, fault, install, reading, send, vehicle, with_server,
}

test "no route tells a supplier whether a car has had faults in other codes" with scenarios {
  set_time_limit(120s)
  two_worlds.run(with_server, worlds => {
    _ = define_component("brakes", "acme", ["C1"])
    _ = define_component("radio", "bolt", ["U1"])
    car = vehicle("V1")
    send(
      [car],
      [
        install(1, 0, "old", 0),
        fault(3, 20, "C1"),
        install(4, 100, "new", 2000),
        reading(6, 200, 4000),
      ],
    )

    _ = worlds.secretly_either(
      owner: client("supplier", "bolt"),
      outsiders: [client("supplier", "acme")],
      () => car.upload([
        fault(2, 10, "U1", 50),
        fault(5, 110, "P9", 2050),
        fault(8, 210, "U1", 4050),
      ]),
      () => car.upload([
        install(2, 10, "old", none),
        install(5, 110, "new", none),
        install(8, 210, "new", none),
      ]),
    )

    for filter in ["", "&code=C1", "&code=U1", "&component=brakes", "&component=radio"] {
      for months in ["", "&match=month", "&first_month=2027-01"] {
        options = "{filter}{months}"
        worlds.also_get([
          "/comparison?baseline=old&candidate=new{options}",
          "/faults?limit=1{options}",
        ])
      }
    }
  })
}
