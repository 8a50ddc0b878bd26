import server/scenarios { Reply, kill, start }
import ./mileage { Km }
import ./tests/helpers/comparisons { compared, comparison_path }
import ./tests/helpers/fleets { add_cars, one_stretch }
import ./tests/helpers/scenes {
  admin, client, define_component, fault, install, reading, register, vehicle,
  with_no_vehicle_limit,
}

with scenarios

fn is_near(reply: Reply, field: Str, expected: F64) -> Bool {
  reply.json_at(field).to_float() is some(value) and (value - expected).abs() < 1e-9
}

test "a new version isn't called better until it has been driven enough" {
  with_no_vehicle_limit(() => {
    _ = add_cars("A", 5, "mild", one_stretch("1.0", 10))
    expect compared().text_at("verdict") == "not_enough_distance"
    expect compared().json_at("candidate.per_1000_km") == "null"

    _ = add_cars("B", 4, "mild", one_stretch("2.0", 1))
    expect compared().text_at("verdict") == "not_enough_distance"
    expect is_near(compared(), "ratio.estimate", 0.1)

    // Neither another climate nor another model helps, until the car's group is corrected.
    _ = add_cars("C", 1, "hot", one_stretch("2.0", 1))
    expect compared().text_at("verdict") == "not_enough_distance"
    _ = register("C0", model: "van")
    expect compared().text_at("verdict") == "not_enough_distance"
    expect compared().json_at("groups.1.comparable") == "false"
    _ = register("C0")
    expect compared().text_at("verdict") == "candidate_better"

    kill()
    start([each("MIN_TOTAL_KM=50001", "MIN_GROUP_KM=50001")])
    expect compared().text_at("verdict") == "not_enough_distance"
  })
}

test "a wrong reading that the car goes on to contradict doesn't supply that distance" {
  (first, second) = each((Km(120_000), Km(60_010)), (Km(0), Km(0)))
  with_no_vehicle_limit(() => {
    _ = add_cars("A", 5, "mild", one_stretch("1.0", 10))
    _ = add_cars("B", 1, "mild", [
      install(1, 0, "2.0", 60_000),
      reading(2, 240, first),
      reading(3, 241, second),
      reading(4, 480, 60_020),
    ])

    expect compared().text_at("verdict") == "not_enough_distance"
  })
}

test "a version that mild climates got first loses, though its crude rate is lower" {
  with_no_vehicle_limit(() => {
    _ = add_cars("A", 5, "mild", one_stretch("1.0", 1))
    _ = add_cars("B", 25, "cold", one_stretch("1.0", 12))
    _ = add_cars("C", 50, "mild", one_stretch("2.0", 3))
    _ = add_cars("D", 10, "cold", one_stretch("2.0", 36))

    // The crude rates are 1.02 and 0.85.
    reply = compared()
    expect reply.int_at("baseline.episodes") == 305 and is_near(reply, "baseline.km", 300_000.0)
    expect reply.int_at("candidate.episodes") == 510 and is_near(reply, "candidate.km", 600_000.0)
    expect is_near(reply, "ratio.estimate", 3.0) and reply.text_at("verdict") == "baseline_better"
  })
}

test "an episode enters a rate along with the distance that it happened in" {
  with_no_vehicle_limit(() => {
    car = vehicle("V1")
    _ = car.upload(one_stretch("1.0", 2) + [install(5, 1000, "2.0", 10_000), fault(6, 1001, "P1")])
    expect compared().int_at("groups.0.candidate.episodes") == 0
    expect compared().int_at("groups.0.candidate.unrated_episodes") == 1
    _ = car.upload([reading(7, 1100, 12_000)])
    expect is_near(compared(), "baseline.per_1000_km.estimate", 0.2)
    expect is_near(compared(), "candidate.per_1000_km.estimate", 0.5)
  })
}

test "other suppliers' faults make no difference to a supplier's comparison" {
  with_no_vehicle_limit(() => {
    _ = define_component("brakes", "acme", ["C1"])
    _ = add_cars("A", 10, "mild", one_stretch("1.0", 10, "C1"))
    cars = add_cars("B", 10, "mild", one_stretch("2.0", 1, "C1"))
    acme = client("supplier", "acme")
    before = acme.get(comparison_path)
    expect before.text_at("verdict") == "candidate_better"

    for car in cars {
      _ = car.upload(List.filled_by(30, i => fault(4 + i, 500, "U{i}")))
    }

    expect compared().text_at("verdict") == "baseline_better"
    expect acme.get(comparison_path).body == before.body
      and acme.get("{comparison_path}&code=U1").status() == 404
    expect admin().get("{comparison_path}&component=brakes").body == before.body
  })
}

test "a group that isn't comparable shows its unrated episodes, but isn't in the totals" {
  with_no_vehicle_limit(() => {
    _ = define_component("brakes", "acme", ["C1"])
    _ = add_cars("A", 5, "mild", one_stretch("1.0", 10))
    _ = add_cars("B", 5, "mild", one_stretch("2.0", 0))
    _ = add_cars("C", 3, "polar", [install(1, 0, "2.0", 0), fault(2, 1, "P2")])
    expect compared().json_at("groups.1.comparable") == "false"
    expect compared().int_at("groups.1.candidate.unrated_episodes") == 3
    expect compared().int_at("candidate.unrated_episodes") == 0

    // Even listing that group would tell a supplier of another's faults.
    expect client("supplier", "acme").get(comparison_path).int_at("groups.size") == 1
  })
}

test "a comparison needs two versions" {
  with_no_vehicle_limit(() => {
    expect admin().get("/comparison?baseline=a&candidate=a").text_at("error") == "same_version"
    expect admin().get("/comparison?baseline=a").status() == 400
  })
}
