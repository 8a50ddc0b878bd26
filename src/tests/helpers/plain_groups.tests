// A fleet as plain lists of cars, for the tests that change one and ask who wins then.
import /src/mileage { Km }
import /src/pairs { Pair }
import /src/verdict { Figures, Required, Side, judge }

// One group. `own` has the cars of the version that may win.
pub data PlainGroup { own: List<Figures>, rival: List<Figures> }

// Cars whose episodes are all rated, and whose events have all arrived.
pub fn sound_cars(count: Int, km: Km, rated: Int) -> List<Figures> {
  List.filled(count, Figures { km, rated, unrated: 0, possibly_missing: 0 })
}

// Twenty cars share all of this as evenly as they can, so the episodes count as independent.
pub fn many_cars(km: Km, rated: Int, possibly_missing: Int = 0, unrated: Int = 0) -> List<Figures> {
  List.filled_by(20, i => Figures {
    km: Km.units((km.units + i) / 20),
    rated: (rated + i) / 20,
    unrated: (unrated + i) / 20,
    possibly_missing: (possibly_missing + i) / 20,
  })
}

// A few cars stand for a whole fleet here, so each may count for any distance.
const usual = Required { group_km: 1000, total_km: 50_000, max_vehicle_km: 10_000_000 }

// Asks the real code, with the version as the candidate or as the baseline.
pub fn wins(groups: [PlainGroup], is_candidate: Bool = true) -> Bool {
  pairs = groups.map(group => {
    (own, rival) = (Side.of(group.own), Side.of(group.rival))
    (baseline, candidate) = if is_candidate { (rival, own) } else { (own, rival) }
    Pair { baseline, candidate }
  })

  judge(pairs, usual).verdict == if is_candidate { :candidate_better } else { :baseline_better }
}
