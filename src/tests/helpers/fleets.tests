// Helpers that add many cars to the server at once.
import server/scenarios { Reply }
import /src/mileage { Km }
import ./scenes { Car, fault, install, on, on_day, reading, send, vehicle }

// Registers cars whose VINs are the prefix and a number from 0.
pub fn new_cars(prefix: Str, count: Int, climate: Str = "mild") -> List<Car> {
  List.filled_by(count, i => vehicle("{prefix}{i}", climate: climate))
}

// Adds cars that each upload this log.
pub fn add_cars(prefix: Str, count: Int, climate: Str, log: [Text]) -> List<Car> {
  cars = new_cars(prefix, count, climate)
  send(cars, log)
  cars
}

// Adds cars that install the version on day 0 at 0 km, as their first event.
pub fn start_cars(prefix: Str, count: Int, version: Str, climate: Str = "mild") -> List<Car> {
  add_cars(prefix, count, climate, [install(1, on_day(0), version, 0)])
}

// A log of one stretch on one version, with an episode on each of the first days.
pub fn one_stretch(version: Str, episodes: Int, code: Str = "P1", km: Km = 10_000) -> List<Text> {
  var log: List<Text> = [install(1, 0, version, 0)]
  for i in 0..episodes { log.push(fault(2 + i, 1 + 24 * i, code)) }
  log + [reading(2 + episodes, 1000, km)]
}

// Adds a fleet in which 1.0 has a hard January, and half of the cars then update to 2.0. Returns
// the 100 that stay, and then the 100 that update. In February, 20 of the first have a fault, and
// this many of the others.
pub fn roll_out(faulty_updated: Int) -> List<Car> {
  cars = new_cars("V", 200)
  for i, car in cars {
    var log: List<Text> = [
      install(1, on("01-01"), "1.0", 0),
      fault(2, on("01-10"), "P1"),
      if i < 100 { reading(3, on("02-01"), 1000) } else { install(3, on("02-01"), "2.0", 1000) },
    ]
    if i < 20 or 100 <= i < 100 + faulty_updated { log.push(fault(4, on("02-10"), "P1")) }
    send([car], log + [reading(log.size + 1, on("03-01"), 2000)])
  }

  cars
}
