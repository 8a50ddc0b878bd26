// A slow model of a matched winner's second judgment. It merges no months, and asks each car about
// longer periods.
import /src/history { History }
import /src/mileage { Km }
import /src/months { Month, Period }
import /src/pairs { Pair }
import /src/verdict { Figures, Required, Side, judge }

// Every log has to be within this year.
pub const january = 12 * 1970
const december = january + 11

pub fn side_in(period: Period, histories: [History]) -> Side {
  var vehicles = List<Figures>()
  for number, history in histories {
    if history.figures_in(period) is some(figures) {
      vehicles.push(Figures { ..figures, vehicle: u32(number) })
    }
  }

  Side.of(vehicles)
}

// Each car's distance and rated episodes in these months, which is all that counts for a rival.
fn rival_side(chosen: [Month], histories: [History]) -> Side {
  Side.of(List.filled_by(histories.size, number => {
    monthly = chosen.filter_map(month => histories[number].figures_in(Period.just(month)))
    Figures {
      km: monthly.sum(it => it.km),
      rated: monthly.sum(it => it.rated),
      unrated: 0,
      possibly_missing: 0,
      vehicle: u32(number),
    }
  }))
}

pub fn wins_again(winner: [History], rival: [History], required: Required) -> Bool {
  driven = List
    .filled_by(12, i => Month(january + i))
    .filter(month => km_in(month, rival) >= required.group_km)
  var pairs = List<Pair<Side>>(), last = december
  for at, first in reverse driven {
    if at > 0 and km_in(first, rival) * 10 < km_in(first, winner) { continue }
    baseline = rival_side(driven.filter(month => first <= month <= last), rival)
    pairs.insert(0, Pair { baseline, candidate: side_in(Period { first, last }, winner) })
    last = first - 1
  }

  judge(pairs, required).verdict is :candidate_better
}

fn km_in(month: Month, histories: [History]) -> Km {
  side_in(Period.just(month), histories).rated.km
}
