// A vehicle counts for at most MAX_VEHICLE_KM. Here a few cars have all of the distance on 2.0.
import server/scenarios { Reply, kill, run_command, start }
import /src/mileage { Km }
import ./helpers/comparisons { compared, expect_verdict, swapped }
import ./helpers/fleets { new_cars }
import ./helpers/scenes { fault, install, reading, rollback, send, vehicle, with_server }

with scenarios

// Each drives 2,000 km on 1.0, and has a fault.
fn add_old_cars(count: Int = 100) {
  cars = new_cars("O", count)
  send(cars, [install(1, -2000, "1.0", 0), fault(2, -1999, "P1"), reading(3, 0, 2000)])
}

fn add_new_cars(readings: [Km]) {
  for i, km in readings {
    send([vehicle("N{i}")], [install(1, -2000, "2.0", 0), reading(2, 0, km)])
  }
}

fn expect_distance(reply: Reply, side: Str, km: Str, counted_km: Str) {
  expect reply.json_at("{side}.km") == km and reply.json_at("{side}.counted_km") == counted_km
}

test "one car's last reading doesn't supply a verdict's distance" {
  with_server(() => {
    add_old_cars()
    add_new_cars([65_000])
    expect_verdict("not_enough_distance")
    expect_distance(compared(), "candidate", "65000.0", counted_km: "5000.0")
    expect_distance(compared(), "baseline", "200000.0", counted_km: "200000.0")
    expect_distance(swapped(), "baseline", "65000.0", counted_km: "5000.0")
    expect compared().json_at("required.max_vehicle_km") == "5000.0"

    start(["MAX_VEHICLE_KM=50000"])
    expect compared().text_at("verdict") == "candidate_better"
    expect compared().json_at("required.max_vehicle_km") == "50000.0"
  })
}

test "ten cars supply it only if each has driven its share" {
  (tenth, km, counted_km, verdict) = each(
    (Km(4999.9), "76999.9", "49999.9", "not_enough_distance"),
    (Km(5000), "77000.0", "50000.0", "candidate_better"),
  )

  with_server(() => {
    add_old_cars()
    add_new_cars(List.filled(9, Km(8000)) + [tenth])
    expect compared().text_at("verdict") == verdict
    expect_distance(compared(), "candidate", km, counted_km)
  })
}

test "a car has one share on each version, however often it goes back to it" {
  with_server(() => {
    send(
      [vehicle("V1")],
      [
        install(1, 0, "1.0", 0),
        install(2, 100, "2.0", 4000),
        rollback(3, 200, "1.0", 10_000),
        reading(4, 300, 14_000),
      ],
    )
    expect_distance(compared(), "baseline", "8000.0", counted_km: "5000.0")
    expect_distance(compared(), "candidate", "6000.0", counted_km: "5000.0")
  })
}

test "the server doesn't start with a distance setting that's out of range" {
  name = each("MAX_VEHICLE_KM", "MIN_GROUP_KM", "MIN_TOTAL_KM")
  with_server(() => {
    kill()
    for value in ["0", "1000000000001", "far"] {
      run = run_command("{name}={value}")
      expect run.exit_code == 2 and run.stderr.contains(name)
    }
  })
}

// This is as far as a car can go in the time that it has.
type Believable = Km where 0 <= it <= 600_000
type FewCars = List<Believable> where it.size <= 9

test "whatever they read, fewer than ten cars get a version no verdict" (readings: FewCars) {
  set_time_limit(120s)
  with_server(() => {
    add_old_cars(25)
    add_new_cars(readings.map(it => Km(it)))
    expect_verdict("not_enough_distance")
  })
}
