// A fleet in which 1.0 has a hard January, and half of the cars then update to 2.0.
import server/scenarios { Reply }
import ./scenes { Car, admin, fault, install, on, reading, send, vehicle }

// Returns the 100 cars that stay on 1.0, and then the 100 that update. In February, 20 of the first
// have a fault, and this many of the others.
pub fn roll_out(faulty_updated: Int) -> List<Car> {
  cars = List.filled_by(200, i => vehicle("V{i}"))
  for i, car in cars {
    var log: List<Text> = [
      install(1, on("01-01"), "1.0", 0),
      fault(2, on("01-10"), "P1"),
      if i < 100 { reading(3, on("02-01"), 1000) } else { install(3, on("02-01"), "2.0", 1000) },
    ]
    if i < 20 or 100 <= i < 100 + faulty_updated { log.push(fault(4, on("02-10"), "P1")) }
    send([car], log + [reading(log.size + 1, on("03-01"), 2000)])
  }

  cars
}

pub const path = "/comparison?baseline=1.0&candidate=2.0"

// Each option begins with "&".
pub fn compared(options: Str = "") -> Reply { admin().get("{path}{options}") }
