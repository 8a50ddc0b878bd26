// Judges versions month by month. A winner's months that its rival didn't drive are in no rate, and
// those that it hardly drove have little weight. So it also has to win with both kinds joined to
// earlier ones.
import ./pairs { Contest, Pair }
import ./samples { VehicleNumber }
import ./state { ModelAndClimate }
import ./verdict { Figures, Judgment, Required, Side, judge, no_figures, wins }

// The months of each model and climate have to be together, and in order.
pub fn judge_by_month(months: [(ModelAndClimate, Pair<Side>)], required: Required) -> Judgment {
  // The second judgment changes no figure, and can only take a win away.
  spec first = judge(months.map(((_, pair)) => pair), required)
  claim identical(result, Judgment { ..first, verdict: result.verdict })
  claim result.verdict == first.verdict
    or (result.verdict is :unmatched_faults
      and first.verdict is :baseline_better | :candidate_better)

  // A winner keeps its win just if it wins again, whichever version it is.
  claim if first.verdict is :candidate_better {
    (result.verdict is :candidate_better) == wins_joined(for_candidate(months), required)
  }

  claim if first.verdict is :baseline_better {
    (result.verdict is :baseline_better) == wins_joined(for_baseline(months), required)
  }

  judgment = judge(months.map(((_, pair)) => pair), required)
  wins_again = match judgment.verdict {
    :candidate_better => wins_joined(for_candidate(months), required)
    :baseline_better => wins_joined(for_baseline(months), required)
    else => return judgment
  }

  if wins_again { judgment } else { Judgment { ..judgment, verdict: :unmatched_faults } }
}

// One month of one model and climate, in which `own` is the winner.
type WinnerMonth = (ModelAndClimate, Contest<Side>)

fn for_baseline(months: [(ModelAndClimate, Pair<Side>)]) -> List<WinnerMonth> {
  months.map(((model_and_climate, pair)) => (model_and_climate, pair.for_baseline()))
}

fn for_candidate(months: [(ModelAndClimate, Pair<Side>)]) -> List<WinnerMonth> {
  months.map(((model_and_climate, pair)) => (model_and_climate, pair.for_candidate()))
}

fn wins_joined(months: [WinnerMonth], required: Required) -> Bool {
  wins(joined(months, required), required)
}

// Returns each month that stands alone, with the figures of those that join it. The rival only
// brings months in which it has the threshold. It may lose a gap that began in one of the others,
// but a rival's gaps are never counted.
fn joined(months: [WinnerMonth], required: Required) -> List<Contest<Side>> {
  runs_of(months, required).map(run => {
    if run.later.is_empty() { return run.first }
    all = [run.first] + run.later
    Contest {
      own: merged(all.map(it => it.own)),
      rival: merged(all.map(it => it.rival).filter(it => it.has_threshold(required))),
    }
  })
}

// A month that stands alone, and the later ones that join it.
data Run {
  model_and_climate: ModelAndClimate,
  first: Contest<Side>,
  later: List<Contest<Side>> = [],
}

fn runs_of(months: [WinnerMonth], required: Required) -> List<Run> {
  // A month only stands alone if the rival has the threshold there. If it's thin, it also has to be
  // the first of its model and climate that does.
  claim every at, run in result {
    run.first.rival.rated.km >= required.group_km
      and (run.first.rival.rated.km * 10 >= run.first.own.rated.km
        or at == 0
        or result[at - 1].model_and_climate != run.model_and_climate)
  }

  claim every run in result {
    every month in run.later {
      month.rival.rated.km < required.group_km or month.rival.rated.km * 10 < month.own.rated.km
    }
  }

  var runs = List<Run>()
  for (model_and_climate, month) in months {
    is_driven = month.rival.has_threshold(required)
    can_join = runs.last()?.model_and_climate == some(model_and_climate)
    if can_join and (not is_driven or is_thin(month)) {
      runs[runs.size - 1].later.push(month)
    } else if is_driven {
      runs.push(Run { model_and_climate, first: month })
    }
  }

  runs
}

// Such a month has so little weight that the winner's faults would hardly count in it.
fn is_thin(month: Contest<Side>) -> Bool { month.rival.rated.km * 10 < month.own.rated.km }

// Makes one side of consecutive months, in which each vehicle and each gap counts once.
fn merged(sides: [Side]) -> Side {
  claim result.rated.km == sides.sum(side => side.rated.km)
  claim result.rated.episodes == sides.sum(side => side.rated.episodes)
  claim result.vehicles.sum(it => it.unrated)
    == sides.sum(side => side.vehicles.sum(it => it.unrated))

  var totals = Map<VehicleNumber, Figures>()
  for at, side in sides {
    invariant totals.values().sum(it => it.km) == sides[..at].sum(it => it.rated.km)
    invariant totals.values().sum(it => it.rated) == sides[..at].sum(it => it.rated.episodes)
    invariant totals.values().sum(it => it.unrated)
      == sides[..at].sum(done => done.vehicles.sum(it => it.unrated))

    add_month(edit totals, side.vehicles.value, is_first: at == 0)
  }

  Side.of(totals.values())
}

fn add_month(edit totals: Map<VehicleNumber, Figures>, vehicles: [Figures], is_first: Bool) {
  claim has_gained(totals, old totals, vehicles)

  for at, figures in vehicles {
    invariant has_gained(totals, old totals, vehicles[..at])

    vehicle = figures.vehicle else panic("a month's vehicles have numbers")
    edit total = totals.get_or_insert(vehicle, Figures { ..no_figures, vehicle })
    already_counted = if is_first { 0 } else { figures.carried }
    total.km += figures.km
    total.rated += figures.rated
    total.unrated += figures.unrated
    total.possibly_missing += figures.possibly_missing - already_counted
  }
}

spec fn has_gained(
  after: Map<VehicleNumber, Figures>,
  before: Map<VehicleNumber, Figures>,
  added: [Figures],
) -> Bool {
  after.values().sum(it => it.km) == before.values().sum(it => it.km) + added.sum(it => it.km)
    and after.values().sum(it => it.rated)
      == before.values().sum(it => it.rated) + added.sum(it => it.rated)
    and after.values().sum(it => it.unrated)
      == before.values().sum(it => it.unrated) + added.sum(it => it.unrated)
}
