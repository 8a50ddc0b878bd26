// A fleet in which a few cars have all of the distance on 2.0.
import server/scenarios { Reply }
import ./mileage { Km }
import ./scenes { admin, fault, install, reading, send, vehicle, with_server }

with scenarios

// Each drives 2,000 km on 1.0, and has a fault.
fn add_old_cars(count: Int = 100) {
  cars = List.filled_by(count, i => vehicle("O{i}"))
  send(cars, [install(1, -2000, "1.0", 0), fault(2, -1999, "P1"), reading(3, 0, 2000)])
}

fn add_new_cars(readings: [Km]) {
  for i, km in readings {
    send([vehicle("N{i}")], [install(1, -2000, "2.0", 0), reading(2, 0, km)])
  }
}

fn compared() -> Reply { admin().get("/comparison?baseline=1.0&candidate=2.0") }

fn swapped() -> Reply { admin().get("/comparison?baseline=2.0&candidate=1.0") }

test "one car's last reading doesn't supply a verdict's distance" {
  with_server(() => {
    add_old_cars()
    add_new_cars([65_000])
    expect compared().text_at("verdict") == "not_enough_distance"
    expect swapped().text_at("verdict") == "not_enough_distance"
  })
}

// This is as far as a car can go in the time that it has.
type Believable = Km where 0 <= it <= 600_000
type FewCars = List<Believable> where it.size <= 9

test "whatever they read, fewer than ten cars get a version no verdict" (readings: FewCars) {
  set_time_limit(120s)
  with_server(() => {
    add_old_cars(25)
    add_new_cars(readings.map(it => Km(it)))
    expect compared().text_at("verdict") == "not_enough_distance"
    expect swapped().text_at("verdict") == "not_enough_distance"
  })
}
