// A slow model of the rules for short groups, which changes a fleet and judges it afresh.
import /src/mileage { Km }
import /src/tests/helpers/plain_groups { PlainGroup, wins }
import /src/verdict { Figures }

fn distance(cars: [Figures]) -> Km { cars.sum(car => car.km) }

fn PlainGroup.held_against(self) -> Int {
  @own.sum(car => car.rated + car.unrated + car.possibly_missing)
}

fn PlainGroup.is_short(self) -> Bool {
  distance(@own) < 1000 <= distance(@rival) and @held_against() > 0
}

fn PlainGroup.favors(self) -> Bool {
  @is_short() and distance(@rival) * @held_against() < Km(1000) * @rival.sum(car => car.rated)
}

pub fn without_favoring(groups: [PlainGroup]) -> List<PlainGroup> {
  groups.filter(group => not group.favors())
}

pub fn without_unrated(groups: [PlainGroup]) -> List<PlainGroup> {
  groups.map(group => PlainGroup {
    own: group.own.map(car => Figures { ..car, unrated: 0 }),
    rival: group.rival.map(car => Figures { ..car, unrated: 0 }),
  })
}

// Leaves out the groups that are short only by their missing events.
pub fn without_suspect_groups(groups: [PlainGroup]) -> List<PlainGroup> {
  groups.filter(group => not group.is_short() or group.own.any(car => car.rated + car.unrated > 0))
}

// Real cars drive the rest of each short group, and the groups that still aren't comparable go.
pub fn driven_on(groups: [PlainGroup]) -> List<PlainGroup> {
  groups
    .map(group => {
      rest = Figures { km: 1000 - distance(group.own), rated: 0, unrated: 0, possibly_missing: 0 }
      if group.is_short() { PlainGroup { ..group, own: group.own + [rest] } } else { group }
    })
    .filter(group => min(distance(group.own), distance(group.rival)) >= 1000)
}

// This only asks the real code about fleets that have no short group.
pub fn should_win(groups: [PlainGroup]) -> Bool {
  wins(driven_on(groups))
    and wins(driven_on(without_suspect_groups(groups)))
    and [without_favoring(groups), without_unrated(groups)].all(
      it => it == groups or should_win(it)
    )
}
