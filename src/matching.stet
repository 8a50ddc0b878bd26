// Judges versions month by month. A winner's months that its rival didn't drive are in no rate, so
// it also has to win with those joined to earlier ones.
import ./rates { VehicleNumber }
import ./state { Group }
import ./verdict { Judgment, Pair, Required, Service, Side, judge }

// Each group's months have to be together, and in order.
pub fn judge_by_month(months: [(Group, Pair)], required: Required) -> Judgment {
  // The second judgment changes no figure, and can only take a win away.
  spec first = judge(months.map(((_, pair)) => pair), required)
  claim identical(result, Judgment { ..first, verdict: result.verdict })
  claim result.verdict == first.verdict
    or (result.verdict is :unmatched_faults
      and first.verdict is :baseline_better | :candidate_better)

  // A winner keeps its win just if it wins again, whichever version it is.
  claim if first.verdict is :candidate_better {
    (result.verdict is :candidate_better) == wins_joined(months, required)
  }

  claim if first.verdict is :baseline_better {
    (result.verdict is :baseline_better) == wins_joined(swapped(months), required)
  }

  judgment = judge(months.map(((_, pair)) => pair), required)
  wins_again = match judgment.verdict {
    :candidate_better => wins_joined(months, required)
    :baseline_better => wins_joined(swapped(months), required)
    else => return judgment
  }

  if wins_again { judgment } else { Judgment { ..judgment, verdict: :unmatched_faults } }
}

fn swapped(months: [(Group, Pair)]) -> List<(Group, Pair)> {
  months.map(
    ((group, pair)) => (group, Pair { baseline: pair.candidate, candidate: pair.baseline })
  )
}

// This is about the candidate.
fn wins_joined(months: [(Group, Pair)], required: Required) -> Bool {
  judge(joined(months, required), required).verdict is :candidate_better
}

// Returns the months in which the baseline has the threshold. In each, the candidate also has the
// figures of its group's later months, up to the next such month.
fn joined(months: [(Group, Pair)], required: Required) -> List<Pair> {
  var pairs = List<Pair>()
  for at, (group, pair) in months {
    if not pair.baseline.has_threshold(required) { continue }
    later = months[at + 1..]
    joining =
      later.find_where(it => it.0 != group or it.1.baseline.has_threshold(required)) else later.size
    sides = months[at..at + 1 + joining].map(it => it.1.candidate)
    pairs.push(if joining == 0 { pair } else { Pair { ..pair, candidate: merged(sides) } })
  }

  pairs
}

// Makes one side of consecutive months, in which each vehicle and each gap counts once.
fn merged(sides: [Side]) -> Side {
  claim result.seen.km == sides.sum(side => side.seen.km)
  claim result.seen.episodes == sides.sum(side => side.seen.episodes)
  claim result.vehicles.sum(it => it.unrated)
    == sides.sum(side => side.vehicles.sum(it => it.unrated))

  var totals = Map<VehicleNumber, Service>()
  for at, side in sides {
    invariant totals.values().sum(it => it.km) == sides[..at].sum(it => it.seen.km)
    invariant totals.values().sum(it => it.rated) == sides[..at].sum(it => it.seen.episodes)
    invariant totals.values().sum(it => it.unrated)
      == sides[..at].sum(done => done.vehicles.sum(it => it.unrated))

    add_month(edit totals, side.vehicles.value, is_first: at == 0)
  }

  Side.of(totals.values())
}

fn add_month(edit totals: Map<VehicleNumber, Service>, services: [Service], is_first: Bool) {
  claim has_gained(totals, old totals, services)

  for at, service in services {
    invariant has_gained(totals, old totals, services[..at])

    vehicle = service.vehicle else panic("a month's vehicles have numbers")
    edit total =
      totals.get_or_insert(vehicle, Service { km: 0, rated: 0, unrated: 0, unseen: 0, vehicle })
    total.km += service.km
    total.rated += service.rated
    total.unrated += service.unrated
    total.unseen += if is_first { service.unseen } else { service.unseen - service.carried }
  }
}

spec fn has_gained(
  after: Map<VehicleNumber, Service>,
  before: Map<VehicleNumber, Service>,
  added: [Service],
) -> Bool {
  after.values().sum(it => it.km) == before.values().sum(it => it.km) + added.sum(it => it.km)
    and after.values().sum(it => it.rated)
      == before.values().sum(it => it.rated) + added.sum(it => it.rated)
    and after.values().sum(it => it.unrated)
      == before.values().sum(it => it.unrated) + added.sum(it => it.unrated)
}
