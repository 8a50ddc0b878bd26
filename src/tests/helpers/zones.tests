// A fleet as plain lists of cars, for the tests that change one and ask who wins then.
import /src/mileage { Km }
import /src/verdict { Pair, Required, Service, Side, judge }

// One group. `own` has the cars of the version that may win.
pub data Zone { own: List<Service>, rival: List<Service> }

// Cars whose episodes are all rated, and whose events have all arrived.
pub fn sound_cars(count: Int, km: Km, rated: Int) -> List<Service> {
  List.filled(count, Service { km, rated, unrated: 0, unseen: 0 })
}

// Twenty cars share all of this as evenly as they can, so the episodes count as independent.
pub fn many_cars(km: Km, rated: Int, unseen: Int = 0, unrated: Int = 0) -> List<Service> {
  List.filled_by(20, i => Service {
    km: Km.units((km.units + i) / 20),
    rated: (rated + i) / 20,
    unrated: (unrated + i) / 20,
    unseen: (unseen + i) / 20,
  })
}

// A few cars stand for a whole fleet here, so each may count for any distance.
const usual = Required { group_km: 1000, total_km: 50_000, max_vehicle_km: 10_000_000 }

// Asks the real code, with the version as the candidate or as the baseline.
pub fn wins(zones: [Zone], is_candidate: Bool = true) -> Bool {
  pairs = zones.map(zone => {
    (own, rival) = (Side.of(zone.own), Side.of(zone.rival))
    (baseline, candidate) = if is_candidate { (rival, own) } else { (own, rival) }
    Pair { baseline, candidate }
  })

  judge(pairs, usual).verdict == if is_candidate { :candidate_better } else { :baseline_better }
}

fn distance(cars: [Service]) -> Km { cars.sum(car => car.km) }

fn Zone.held_against(self) -> Int { @own.sum(car => car.rated + car.unrated + car.unseen) }

fn Zone.is_short(self) -> Bool {
  distance(@own) < 1000 <= distance(@rival) and @held_against() > 0
}

fn Zone.favors(self) -> Bool {
  @is_short() and distance(@rival) * @held_against() < Km(1000) * @rival.sum(car => car.rated)
}

pub fn without_favoring(zones: [Zone]) -> List<Zone> { zones.filter(zone => not zone.favors()) }

pub fn without_unrated(zones: [Zone]) -> List<Zone> {
  zones.map(zone => Zone {
    own: zone.own.map(car => Service { ..car, unrated: 0 }),
    rival: zone.rival.map(car => Service { ..car, unrated: 0 }),
  })
}

// Leaves out the groups that are short only by their missing events.
pub fn without_suspect_groups(zones: [Zone]) -> List<Zone> {
  zones.filter(zone => not zone.is_short() or zone.own.any(car => car.rated + car.unrated > 0))
}

// Real cars drive the rest of each short group, and the groups that still aren't comparable go.
pub fn driven_on(zones: [Zone]) -> List<Zone> {
  zones
    .map(zone => {
      rest = Service { km: 1000 - distance(zone.own), rated: 0, unrated: 0, unseen: 0 }
      if zone.is_short() { Zone { ..zone, own: zone.own + [rest] } } else { zone }
    })
    .filter(zone => min(distance(zone.own), distance(zone.rival)) >= 1000)
}

// A slow model of the rules for short groups. It only asks the real code about fleets with none.
pub fn should_win(zones: [Zone]) -> Bool {
  wins(driven_on(zones))
    and wins(driven_on(without_suspect_groups(zones)))
    and [without_favoring(zones), without_unrated(zones)].all(it => it == zones or should_win(it))
}
