// A win has to survive its short groups. Here 2.0 does well in 100 mild cars, and faults in cold
// ones before they get far.
import server/scenarios { Reply }
import /src/mileage { Km }
import ./helpers/comparisons { compared, comparison_path, expect_figures, expect_verdict, swapped }
import ./helpers/fleets { new_cars }
import ./helpers/scenes {
  Car, admin, client, define_component, fault, install, reading, rollback, send, vehicle,
  with_server,
}

with scenarios

const update_hour = -20 * 24

// Each drives 2,000 km on 1.0, where the first 40 have a fault. Then it drives 1,000 km on 2.0, up
// to a reading at hour 0.
fn mild_cars() -> List<Car> {
  cars = new_cars("M", 100)
  send(cars, [install(1, -60 * 24, "1.0", 0)])
  send(cars[..40], [fault(2, -50 * 24, "P1")])
  send(cars[..40], [install(3, update_hour, "2.0", 2000), reading(4, 0, 3000)])
  send(cars[40..], [install(2, update_hour, "2.0", 2000), reading(3, 0, 3000)])
  cars
}

// Each drives 2,000 km on 1.0 without a fault, and installs 2.0.
fn cold_cars(climates: Int = 1) -> List<Car> {
  cars = List.filled_by(60, i => vehicle("C{i}", climate: "cold{i % climates}"))
  send(cars, [install(1, -60 * 24, "1.0", 0), install(2, update_hour, "2.0", 2000)])
  cars
}

// Each has 38 episodes in 400 km on 1.0, and installs 2.0 as event 40.
fn hot_cars() -> List<Car> {
  cars = new_cars("H", 50, "hot")
  faults = List.filled_by(38, i => fault(2 + i, -60 * 24 + 1 + 25 * i, "P3"))
  send(cars, [install(1, -60 * 24, "1.0", 0)] + faults + [install(40, update_hour, "2.0", 400)])
  cars
}

fn strand(cars: [Car]) { send(cars, [fault(3, update_hour + 1, "P2")]) }

fn fault_and_roll_back(cars: [Car], km: Km) {
  send(cars, [fault(3, update_hour + 1, "P2"), rollback(4, update_hour + 2, "1.0", km)])
}

test "a version that strands every cold car isn't called better" {
  with_server(() => {
    _ = mild_cars()
    strand(cold_cars())
    expect compared().text_at("verdict") == "uncompared_faults"
    expect_figures(compared(), "candidate", km: 100_000, episodes: 0, unrated: 0)
    expect compared().json_at("groups.0.comparable") == "false"
    expect_figures(compared(), "groups.0.candidate", km: 0, episodes: 0, unrated: 60)
    expect swapped().text_at("verdict") == "uncompared_faults"
  })
}

test "nor is one whose cold cars fault and roll back short of the group's threshold" {
  with_server(() => {
    _ = mild_cars()
    fault_and_roll_back(cold_cars(), 2010)
    expect compared().text_at("verdict") == "uncompared_faults"
    expect_figures(compared(), "groups.0.candidate", km: 600, episodes: 60, unrated: 0)
  })
}

test "it loses if the cold cars reach the threshold first" {
  with_server(() => {
    _ = mild_cars()
    fault_and_roll_back(cold_cars(), 2020)
    expect compared().json_at("groups.0.comparable") == "true"
    expect compared().text_at("verdict") == "baseline_better"
  })
}

test "a lead survives one stranded cold car" {
  with_server(() => {
    _ = mild_cars()
    strand(cold_cars()[..1])
    expect compared().text_at("verdict") == "candidate_better"
  })
}

test "it doesn't survive one in each of 60 cold climates" {
  with_server(() => {
    _ = mild_cars()
    strand(cold_cars(climates: 60))
    expect compared().text_at("verdict") == "uncompared_faults"
  })
}

test "cold cars that never ran the other version hold nothing up" {
  with_server(() => {
    _ = mild_cars()
    send(new_cars("C", 60, "cold"), [
      install(1, 0, "2.0", 0),
      fault(2, 1, "P2"),
      reading(3, 40 * 24, 2000),
    ])

    expect compared().text_at("verdict") == "candidate_better"
  })
}

test "stranded cold cars don't change a verdict that's no win" {
  with_server(() => {
    mild = mild_cars()
    strand(cold_cars())
    send(mild[40..], [fault(4, 5, "P2")])
    expect compared().text_at("verdict") == "unrated_faults"
  })
}

test "stranded cold cars only count in a reply that covers their code" {
  with_server(() => {
    _ = define_component("engine", "acme", ["P1"])
    acme = client("supplier", "acme")
    _ = mild_cars()
    cold = cold_cars()
    before = acme.get(comparison_path)
    strand(cold)
    expect acme.get(comparison_path).body == before.body
      and before.text_at("verdict") == "candidate_better"
    expect client("engineer", "eve").get("{comparison_path}&code=P1").text_at("verdict")
      == "candidate_better"
  })
}

test "a fault in a hot car, where the other version does badly, doesn't rescue a win" {
  with_server(() => {
    _ = define_component("engine", "acme", ["P1"])
    acme = client("supplier", "acme")
    _ = mild_cars()
    hot = hot_cars()
    strand(cold_cars()[..10])
    for faulty in [0, 1] {
      send(hot[..faulty], [fault(41, update_hour + 1, "P3")])
      expect_verdict("uncompared_faults")
      expect acme.get(comparison_path).text_at("verdict") == "candidate_better"
    }
  })
}

test "nor does that fault undo a win" {
  with_server(() => {
    _ = mild_cars()
    send(hot_cars()[..1], [fault(41, update_hour + 1, "P3")])
    expect_verdict("candidate_better")
  })
}

// Event 3 is missing from a car that rolls back as event 4.
fn roll_back(cars: [Car], seq: Int) { send(cars, [rollback(seq, update_hour + 2, "1.0", 2000)]) }

test "a version isn't called better while every cold car's fault is still in a gap" {
  with_server(() => {
    _ = define_component("engine", "acme", ["P1"])
    _ = mild_cars()
    cold = cold_cars()
    roll_back(cold, seq: 4)
    expect_verdict("uncompared_faults")
    expect client("supplier", "acme").get(comparison_path).text_at("verdict") == "uncompared_faults"
    expect_figures(compared(), "groups.0.candidate", km: 0, episodes: 0, unrated: 0)
    expect compared().int_at("groups.0.candidate.possibly_missing") == 60

    strand(cold[..1])
    expect compared().text_at("verdict") == "uncompared_faults"
  })
}

test "a lead survives a gap in one cold car" {
  with_server(() => {
    _ = mild_cars()
    cold = cold_cars()
    roll_back(cold[..1], seq: 4)
    roll_back(cold[1..], seq: 3)
    expect compared().text_at("verdict") == "candidate_better"
  })
}

test "a version wins while its installs are late, and its faults have no version until then" {
  with_server(() => {
    _ = mild_cars()
    cold = new_cars("C", 60, "cold")
    send(cold, [
      install(1, -60 * 24, "1.0", 0),
      reading(2, update_hour, 2000),
      fault(4, update_hour + 1, "P2"),
    ])
    expect compared().text_at("verdict") == "candidate_better"
    expect admin().get("/faults?code=P2").json_at("faults.0.version") == "null"

    send(cold, [install(3, update_hour, "2.0", 2000)])
    expect compared().text_at("verdict") == "uncompared_faults"
  })
}
