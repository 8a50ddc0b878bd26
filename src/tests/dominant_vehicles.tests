// A few cars' episodes are weak evidence, even if those cars did most of their group's driving.
import server/scenarios { Reply }
import /src/mileage { Km }
import ./helpers/comparisons { compared }
import ./helpers/fleets { start_cars }
import ./helpers/scenes { Car, fault, on_day, reading, send, with_server }

with scenarios

// Each has a fault on this many days, from day 1, and reads `km` on day 59.
fn drive(cars: [Car], faults: Int, km: Km) {
  log = List.filled_by(faults, i => fault(2 + i, on_day(1 + i), "P1"))
  send(cars, log + [reading(2 + faults, on_day(59), km)])
}

// Each has a fault on day 10.
fn drive_with_one_fault(cars: [Car], km: Km) {
  send(cars, [fault(2, on_day(10), "P1"), reading(3, on_day(59), km)])
}

// Each version has 100 mild cars. One cold car runs 2.0, with no fault.
fn add_other_cars(faulty_old: Int, faulty_new: Int) {
  for (version, faulty) in [("1.0", faulty_old), ("2.0", faulty_new)] {
    cars = start_cars("M{version}-", 100, version)
    drive_with_one_fault(cars[..faulty], 2000)
    drive(cars[faulty..], 0, 2000)
  }

  drive(start_cars("N", 1, "2.0", "cold"), 0, 3000)
}

fn to_two_places(reply: Reply, field: Str) -> Text {
  number = reply.json_at(field).to_float() else panic("it's a number")
  number.to_fixed(2)
}

fn expect_outcome(verdict: Str, ratio: Str) {
  for reply in [compared(), compared("&match=month")] {
    expect reply.text_at("verdict") == verdict
    expect to_two_places(reply, "ratio.estimate") == ratio
  }
}

test "a version that failed in 20 cars doesn't beat one that failed in a single car" {
  with_server(() => {
    add_other_cars(faulty_old: 0, faulty_new: 20)
    drive(start_cars("S", 1, "1.0", "cold"), 0, 10)
    drive(start_cars("B", 1, "1.0", "cold"), 50, 3000)
    expect_outcome("no_clear_difference", ratio: "0.40")
  })
}

test "it does beat one that failed in 50 cars" {
  with_server(() => {
    add_other_cars(faulty_old: 0, faulty_new: 20)
    drive(start_cars("S", 1, "1.0", "cold"), 0, 10)
    drive_with_one_fault(start_cars("B", 50, "1.0", "cold"), 60)
    expect_outcome("candidate_better", ratio: "0.40")
  })
}

test "a few bad cars don't decide between versions that are otherwise equal" {
  (bad_cars, ratio) = each((2, "0.13"), (3, "0.12"), (5, "0.11"))
  with_server(() => {
    add_other_cars(faulty_old: 10, faulty_new: 10)
    drive(start_cars("B", bad_cars, "1.0", "cold"), 50, 3000)
    expect_outcome("no_clear_difference", ratio)
  })
}

test "the fewer cars have the same episodes and distance, the wider the interval is" {
  (count, low, high) = each((10, "0.81", "1.22"), (5, "0.41", "2.03"), (4, "0.27", "2.56"))
  with_server(() => {
    cars = start_cars("A", count, "1.0") + start_cars("B", count, "2.0")
    drive(cars, faults: 100 / count, km: Km(100_000 / count))
    reply = compared()
    expect to_two_places(reply, "baseline.per_1000_km.estimate") == "1.00"
    expect to_two_places(reply, "baseline.per_1000_km.low") == low
    expect to_two_places(reply, "baseline.per_1000_km.high") == high
  })
}
