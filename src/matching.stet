// Judges versions month by month. A winner's months that its rival didn't drive are in no rate, so
// it also has to win with those joined to earlier ones.
import ./rates { VehicleNumber }
import ./state { Group }
import ./verdict { Judgment, Pair, Required, Service, Side, judge }

// Each group's months have to be together, and in order.
pub fn judge_by_month(months: [(Group, Pair)], required: Required) -> Judgment {
  judgment = judge(months.map(((_, pair)) => pair), required)
  winner_as_candidate = match judgment.verdict {
    :candidate_better => copy months
    :baseline_better => months.map(((group, pair)) => (group, swapped(pair)))
    else => return judgment
  }

  wins_again = judge(joined(winner_as_candidate, required), required).verdict is :candidate_better
  if wins_again { judgment } else { Judgment { ..judgment, verdict: :unmatched_faults } }
}

fn swapped(pair: Pair) -> Pair { Pair { baseline: pair.candidate, candidate: pair.baseline } }

// Returns the months in which the baseline has the threshold. In each, the candidate also has the
// figures of its group's later months, up to the next such month.
fn joined(months: [(Group, Pair)], required: Required) -> List<Pair> {
  var pairs = List<Pair>()
  for at, (group, pair) in months {
    if not pair.baseline.has_threshold(required) { continue }
    later = months[at + 1..]
    joining =
      later.find_where(it => it.0 != group or it.1.baseline.has_threshold(required)) else later.size
    sides = months[at..at + 1 + joining].map(it => it.1.candidate)
    pairs.push(if joining == 0 { pair } else { Pair { ..pair, candidate: merged(sides) } })
  }

  pairs
}

// Makes one side of consecutive months, in which each vehicle and each gap counts once.
fn merged(sides: [Side]) -> Side {
  var totals = Map<VehicleNumber, Service>()
  for at, side in sides {
    for service in side.vehicles.value {
      vehicle = service.vehicle else panic("a month's vehicles have numbers")
      edit total =
        totals.get_or_insert(vehicle, Service { km: 0, rated: 0, unrated: 0, unseen: 0, vehicle })
      total.km += service.km
      total.rated += service.rated
      total.unrated += service.unrated
      total.unseen += if at == 0 { service.unseen } else { service.unseen - service.carried }
    }
  }

  Side.of(totals.values())
}
