// A slow model of the rules for short groups, which changes a fleet and judges it afresh.
import /src/mileage { Km }
import /src/tests/helpers/zones { Zone, wins }
import /src/verdict { Figures }

fn distance(cars: [Figures]) -> Km { cars.sum(car => car.km) }

fn Zone.held_against(self) -> Int {
  @own.sum(car => car.rated + car.unrated + car.possibly_missing)
}

fn Zone.is_short(self) -> Bool {
  distance(@own) < 1000 <= distance(@rival) and @held_against() > 0
}

fn Zone.favors(self) -> Bool {
  @is_short() and distance(@rival) * @held_against() < Km(1000) * @rival.sum(car => car.rated)
}

pub fn without_favoring(zones: [Zone]) -> List<Zone> { zones.filter(zone => not zone.favors()) }

pub fn without_unrated(zones: [Zone]) -> List<Zone> {
  zones.map(zone => Zone {
    own: zone.own.map(car => Figures { ..car, unrated: 0 }),
    rival: zone.rival.map(car => Figures { ..car, unrated: 0 }),
  })
}

// Leaves out the groups that are short only by their missing events.
pub fn without_suspect_groups(zones: [Zone]) -> List<Zone> {
  zones.filter(zone => not zone.is_short() or zone.own.any(car => car.rated + car.unrated > 0))
}

// Real cars drive the rest of each short group, and the groups that still aren't comparable go.
pub fn driven_on(zones: [Zone]) -> List<Zone> {
  zones
    .map(zone => {
      rest = Figures { km: 1000 - distance(zone.own), rated: 0, unrated: 0, possibly_missing: 0 }
      if zone.is_short() { Zone { ..zone, own: zone.own + [rest] } } else { zone }
    })
    .filter(zone => min(distance(zone.own), distance(zone.rival)) >= 1000)
}

// This only asks the real code about fleets that have no short group.
pub fn should_win(zones: [Zone]) -> Bool {
  wins(driven_on(zones))
    and wins(driven_on(without_suspect_groups(zones)))
    and [without_favoring(zones), without_unrated(zones)].all(it => it == zones or should_win(it))
}
