// A thin month doesn't hide later ones. Here nearly all the fleet has moved to 2.0 by February, and
// then has faults in March.
import server/scenarios
import /src/mileage { Km }
import ./helpers/comparisons { expect_matched_verdict }
import ./helpers/fleets { start_cars }
import ./helpers/scenes { Car, fault, install, on_day, reading, send, vehicle, with_server }

with scenarios

// In January, 100 cars run each version, and 20 have a fault on 1.0. This many have one in March,
// beginning with those that started on 2.0.
fn add_updated_fleet(faulty_in_march: Int) {
  cars = start_cars("N", 100, "2.0") + start_cars("O", 100, "1.0")
  for i, car in cars {
    var log = List<Text>()
    if i >= 180 { log.push(fault(2, on_day(10), "P1")) }
    log.push(install(log.size + 2, on_day(31), "2.0", 1000))
    log.push(reading(log.size + 2, on_day(59), 2000))
    if i < faulty_in_march { log.push(fault(log.size + 2, on_day(70), "P2")) }
    send([car], log + [reading(log.size + 2, on_day(90), 3000)])
  }
}

// It drives this far on 1.0 in February, with no fault.
fn slow_car(vin: Str, km: Km) -> Car {
  car = vehicle(vin)
  send([car], [install(1, on_day(31), "1.0", 0), reading(2, on_day(59), km)])
  car
}

test "one car that's slow to update doesn't hide the winner's later faults" {
  with_server(() => {
    add_updated_fleet(faulty_in_march: 200)
    expect_matched_verdict("unmatched_faults")
    slow = slow_car("S", 1000)
    for drives_in_march in [false, true] {
      if drives_in_march { send([slow], [reading(3, on_day(90), 2000)]) }
      expect_matched_verdict("unmatched_faults")
      expect_matched_verdict("candidate_better", "&code=P1")
      expect_matched_verdict("candidate_better", "&last_month=2026-02")
    }
  })
}

test "a month is thin only if the rival has under a tenth of the winner's distance" {
  (last_km, verdict) = each((Km(1000), "candidate_better"), (Km(999.9), "unmatched_faults"))
  with_server(() => {
    add_updated_fleet(faulty_in_march: 70)
    for i in 0..19 { _ = slow_car("S{i}", 1000) }
    _ = slow_car("S19", last_km)
    expect_matched_verdict(verdict)
  })
}
