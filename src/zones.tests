// A fleet as plain lists of cars, for the tests that change one and ask who wins then.
import ./mileage { Km }
import ./verdict { Pair, Required, Service, Side, judge }

// One group. `own` has the cars of the version that may win.
pub data Zone { own: List<Service>, rival: List<Service> }

const usual = Required { group_km: 1000, total_km: 50_000 }

// Asks the real code, with the version as the candidate or as the baseline.
pub fn wins(zones: [Zone], is_candidate: Bool = true) -> Bool {
  pairs = zones.map(zone => {
    (own, rival) = (Side.of(zone.own), Side.of(zone.rival))
    (baseline, candidate) = if is_candidate { (rival, own) } else { (own, rival) }
    Pair { baseline, candidate }
  })

  judge(pairs, usual).verdict == if is_candidate { :candidate_better } else { :baseline_better }
}

fn distance(cars: [Service]) -> Km { cars.sum(car => car.km) }

fn Zone.held_against(self) -> Int { @own.sum(car => car.rated + car.unrated + car.unseen) }

fn Zone.is_short(self) -> Bool {
  distance(@own) < 1000 <= distance(@rival) and @own.any(car => car.rated + car.unrated > 0)
}

fn Zone.favors(self) -> Bool {
  @is_short() and distance(@rival) * @held_against() < Km(1000) * @rival.sum(car => car.rated)
}

pub fn without_favoring(zones: [Zone]) -> List<Zone> { zones.filter(zone => not zone.favors()) }

pub fn without_unrated(zones: [Zone]) -> List<Zone> {
  zones.map(zone => Zone {
    own: zone.own.map(car => Service { ..car, unrated: 0 }),
    rival: zone.rival.map(car => Service { ..car, unrated: 0 }),
  })
}
