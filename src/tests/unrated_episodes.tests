// Unrated episodes count against a version. Here some cars have a fault on 2.0 that no distance
// follows.
import server/scenarios { Reply }
import ./helpers/comparisons { compared, comparison_path, expect_figures, swapped }
import ./helpers/fleets { add_cars, new_cars, one_stretch }
import ./helpers/scenes {
  Car, client, define_component, fault, install, reading, rollback, send, vehicle,
  with_no_vehicle_limit, with_server,
}

with scenarios

// Each car drives 2,000 km on 1.0, where the first 40 have a fault. Then it drives 1,000 km on 2.0,
// up to a reading at hour 0 that's event 4.
fn fleet() -> List<Car> {
  List.filled_by(100, i => {
    car = vehicle("V{i}")
    on_old = if i < 40 { fault(2, -50 * 24, "P1") } else { reading(2, -50 * 24, 500) }
    send(
      [car],
      [
        install(1, -60 * 24, "1.0", 0),
        on_old,
        install(3, -20 * 24, "2.0", 2000),
        reading(4, 0, 3000),
      ],
    )

    car
  })
}

fn strand(cars: [Car]) { send(cars, [fault(5, 5, "P2")]) }

// The fleet is one group, so a version's totals are also that group's.
fn expect_in_total_and_group(reply: Reply, side: Str, km: Int, episodes: Int, unrated: Int) {
  for place in ["{side}", "groups.0.{side}"] { expect_figures(reply, place, km, episodes, unrated) }
}

test "a version that strands its cars isn't called better, and loses if they drive on" {
  with_server(() => {
    cars = fleet()
    before = compared()
    strand(cars[..60])
    stranded = compared()
    expect stranded.text_at("verdict") == "unrated_faults"
    expect_in_total_and_group(stranded, "candidate", km: 100_000, episodes: 0, unrated: 60)
    expect stranded.int_at("groups.0.candidate.possibly_missing") == 0
    for field in ["baseline", "candidate.per_1000_km", "ratio"] {
      expect stranded.json_at(field) == before.json_at(field)
    }

    expect swapped().text_at("verdict") == "unrated_faults"
    expect_in_total_and_group(swapped(), "baseline", km: 100_000, episodes: 0, unrated: 60)

    send(cars[..60], [reading(6, 6, 3020)])
    expect compared().text_at("verdict") == "baseline_better"
    expect_in_total_and_group(compared(), "candidate", km: 101_200, episodes: 60, unrated: 0)
  })
}

test "a version isn't called better when its faulty cars roll back without a reading" {
  with_server(() => {
    cars = fleet()
    strand(cars[..60])
    send(cars[..60], [rollback(6, 6, "1.0", none), reading(7, 30, 3040)])
    expect compared().text_at("verdict") == "unrated_faults"
    expect_in_total_and_group(compared(), "candidate", km: 100_000, episodes: 0, unrated: 60)
  })
}

test "faults count against a version in cars that have no distance on it" {
  with_server(() => {
    _ = fleet()
    send(new_cars("N", 60), [install(1, 0, "2.0", 0), fault(2, 1, "P2")])
    expect compared().text_at("verdict") == "unrated_faults"
    expect_in_total_and_group(compared(), "candidate", km: 100_000, episodes: 0, unrated: 60)
  })
}

test "a lead survives a few unrated episodes, but not with many missing events too" {
  with_server(() => {
    cars = fleet()
    expect compared().text_at("verdict") == "candidate_better"
    expect_in_total_and_group(compared(), "baseline", km: 200_000, episodes: 40, unrated: 0)
    expect_in_total_and_group(compared(), "candidate", km: 100_000, episodes: 0, unrated: 0)

    strand(cars[..2])
    expect compared().text_at("verdict") == "candidate_better"
    expect_in_total_and_group(compared(), "candidate", km: 100_000, episodes: 0, unrated: 2)

    send(cars[90..], [reading(15, 24, 3100)])
    expect compared().text_at("verdict") == "awaiting_uploads"
    expect_in_total_and_group(compared(), "candidate", km: 100_000, episodes: 0, unrated: 2)
    expect compared().int_at("groups.0.candidate.possibly_missing") == 100
  })
}

test "a supplier's comparison doesn't change when another's code strands the cars" {
  with_server(() => {
    _ = define_component("engine", "acme", ["P1"])
    acme = client("supplier", "acme")
    cars = fleet()
    before = acme.get(comparison_path)
    strand(cars[..60])
    expect acme.get(comparison_path).body == before.body
      and before.text_at("verdict") == "candidate_better"
    expect_in_total_and_group(before, "candidate", km: 100_000, episodes: 0, unrated: 0)
  })
}

test "unrated episodes don't turn a wait for uploads into a win" {
  with_no_vehicle_limit(() => {
    _ = add_cars("A", 10, "mild", one_stretch("1.0", 7))
    _ = add_cars("B", 1, "mild", one_stretch("2.0", 0, km: 25_000) + [reading(13, 1001, 25_000)])
    cars = add_cars("C", 1, "mild", one_stretch("2.0", 0, km: 25_000))
    expect compared().text_at("verdict") == "awaiting_uploads"

    // With these, the two cars would be more alike at worst, and the interval narrower.
    _ = cars[0].upload(List.filled_by(3, i => fault(3 + i, 1001, "P{i}")))
    expect compared().text_at("verdict") == "awaiting_uploads"
  })
}

test "one car's many episodes cast as much doubt when they're unrated as when they're rated" {
  with_no_vehicle_limit(() => {
    _ = add_cars("A", 5, "mild", one_stretch("1.0", 8))
    _ = add_cars("B", 5, "mild", one_stretch("2.0", 0))
    log = one_stretch("2.0", 9, km: 0)
    cars = add_cars("C", 1, "mild", log[..10])
    expect compared().text_at("verdict") == "unrated_faults"
    _ = cars[0].upload(log)
    expect compared().text_at("verdict") == "no_clear_difference"
  })
}
