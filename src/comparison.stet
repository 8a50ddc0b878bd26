// Compares two versions within each group of model and climate, and of month if that's asked for.
part proofs/comparison

import error
import json { Json }
import settings
import time { YearMonth }
import server/http { Later, Request }
import server/verbs { Verbs }
import ./access { Reader }
import ./history { History }
import ./ledger { Ledger }
import ./matching { judge_by_month }
import ./mileage { Km }
import ./months { Month, Period }
import ./names { Code, Name, Version }
import ./options
import ./pairs { Pair }
import ./rates { Rate, Ratio }
import ./samples { VehicleNumber }
import ./scope { Scope }
import ./state { ModelAndClimate, State, database }
import ./verdict { Figures, Required, Side, Standing, Verdict, is_comparable, judge }

pub fn add_routes(edit router: http.Router<Text>) { router.read("GET /comparison", compare) }

pub type Matching = | month

pub data Wanted {
  baseline: Version,
  candidate: Version,
  component: Name?,
  code: Code?,
  first_month: months.End,
  last_month: months.End,
  matching: Matching??,  // `some(none)` if it was sent with no value
}

pub Wanted is http.Query { matching as "match" }

fn compare(reader: Reader, request: Request, sent: Later<Wanted>) -> Comparison {
  wanted = options.read(request, sent)
  error.check(wanted.baseline != wanted.candidate, "Name two versions.", code: "same_version")
  error.check(wanted.matching is not some(none), "Only months can be matched.", code: "bad_match")
  period = Period.asked(wanted.first_month, wanted.last_month)
  required = settings.Given<Required>.get()
  database.read(request, state => report(state, reader, wanted, period, required))
}

pub fn report(
  state: State,
  reader: Reader,
  wanted: Wanted,
  period: Period,
  required: Required,
) -> Comparison {
  scope = Scope.of(state.components, reader, wanted.component, wanted.code)
  Comparison.of(wanted, pairs_of(cohorts_by_group(state, scope, wanted, period)), required)
}

// A group has a month only if months are matched.
data Group { model_and_climate: ModelAndClimate, month: Month? }

// The vehicles of one group that have run one version.
type Cohort = List<Figures>
type Cohorts = Map<Group, Pair<Cohort>>

fn histories(ledger: Ledger, scope: Scope, wanted: Wanted) -> Pair<History> {
  counts = scope.counts(ledger.episodes)
  Pair {
    baseline: History.of(wanted.baseline, ledger, counts),
    candidate: History.of(wanted.candidate, ledger, counts),
  }
}

fn cohorts_by_group(state: State, scope: Scope, wanted: Wanted, period: Period) -> Cohorts {
  var cohorts: Cohorts = Map()
  for number, vin in state.reporting_vins() {
    model_and_climate =
      state.vehicles.get(vin) else panic("a vehicle is registered before it has a key")
    history = state.ledgers.read(vin, ledger => histories(ledger, scope, wanted))
      else panic("it has a ledger")
    if wanted.matching is none {
      add_period(edit cohorts, model_and_climate, history, period)
    } else {
      add_months(edit cohorts, model_and_climate, history, period, u32(number))
    }
  }

  cohorts
}

fn no_vehicles() -> Pair<Cohort> { Pair { baseline: [], candidate: [] } }

fn add_period(
  edit cohorts: Cohorts,
  model_and_climate: ModelAndClimate,
  history: Pair<History>,
  period: Period,
) {
  edit pair = cohorts.get_or_insert(Group { model_and_climate, month: none }, no_vehicles())
  if history.baseline.figures_in(period) is some(figures) { pair.baseline.push(figures) }
  if history.candidate.figures_in(period) is some(figures) { pair.candidate.push(figures) }
}

fn add_months(
  edit cohorts: Cohorts,
  model_and_climate: ModelAndClimate,
  history: Pair<History>,
  period: Period,
  vehicle: VehicleNumber,
) {
  for (month, figures) in history.baseline.by_month(period, vehicle) {
    edit pair = cohorts.get_or_insert(Group { model_and_climate, month }, no_vehicles())
    pair.baseline.push(figures)
  }

  for (month, figures) in history.candidate.by_month(period, vehicle) {
    edit pair = cohorts.get_or_insert(Group { model_and_climate, month }, no_vehicles())
    pair.candidate.push(figures)
  }
}

// Returns each group in which either version has run, in order of name and then of month.
fn pairs_of(take cohorts: Cohorts) -> List<(Group, Pair<Side>)> {
  cohorts.retain((_, it) => not it.baseline.is_empty() or not it.candidate.is_empty())
  cohorts
    .map((group, it) => {
      (group, Pair { baseline: Side.of(it.baseline), candidate: Side.of(it.candidate) })
    })
    .sorted_by(
      ((it, _)) => (it.model_and_climate.model, it.model_and_climate.climate, it.month else 0)
    )
}

pub data VersionReply {
  version: Version,
  km: Km,
  counted_km: Km,  // toward the required total
  episodes: Int,
  unrated_episodes: Int,
  per_1000_km: Rate?,
}

VersionReply is Json { writes_null = true }

fn VersionReply.of(version: Version, standing: Standing) -> VersionReply {
  VersionReply {
    version,
    km: standing.km,
    counted_km: standing.counted_km,
    episodes: standing.episodes,
    unrated_episodes: standing.unrated,
    per_1000_km: standing.rate,
  }
}

pub data SideReply { km: Km, episodes: Int, unrated_episodes: Int, possibly_missing: Int }

fn SideReply.of(side: Side) -> SideReply {
  SideReply {
    km: side.rated.km,
    episodes: side.rated.episodes,
    unrated_episodes: side.unrated(),
    possibly_missing: side.possibly_missing(),
  }
}

pub data GroupReply {
  model: Name,
  climate: Name,
  month: YearMonth?,
  comparable: Bool,
  baseline: SideReply,
  candidate: SideReply,
}

pub data Comparison {
  verdict: Verdict,
  baseline: VersionReply,
  candidate: VersionReply,
  ratio: Ratio?,  // of the candidate's rate to the baseline's
  required: Required,
  groups: List<GroupReply>,
}

Comparison is Json { writes_null = true }

fn Comparison.of(wanted: Wanted, pairs: [(Group, Pair<Side>)], required: Required) -> Comparison {
  spec judged = judge(pairs.map(((_, pair)) => pair), required)
  claim result.verdict == judged.verdict
    or (wanted.matching is not none
      and result.verdict is :unmatched_faults
      and judged.verdict is :baseline_better | :candidate_better)
  claim if wanted.matching is not none {
    result.verdict
      == judge_by_month(
        pairs.map(((group, pair)) => (group.model_and_climate, pair)),
        required,
      ).verdict
  }

  claim result.baseline.version == wanted.baseline and result.candidate.version == wanted.candidate
  claim result.baseline.km == judged.baseline.km and result.candidate.km == judged.candidate.km
  claim result.baseline.counted_km == judged.baseline.counted_km
  claim result.candidate.counted_km == judged.candidate.counted_km
  claim identical(result.baseline.per_1000_km, judged.baseline.rate)
  claim identical(result.candidate.per_1000_km, judged.candidate.rate)

  judgment = if wanted.matching is none {
    judge(pairs.map(((_, pair)) => pair), required)
  } else {
    judge_by_month(pairs.map(((group, pair)) => (group.model_and_climate, pair)), required)
  }

  Comparison {
    verdict: judgment.verdict,
    baseline: VersionReply.of(wanted.baseline, judgment.baseline),
    candidate: VersionReply.of(wanted.candidate, judgment.candidate),
    ratio: match (judgment.candidate.rate, judgment.baseline.rate) {
      (some(candidate), some(baseline)) => Ratio.of(candidate, baseline)
      else => none
    },
    required,
    groups: pairs.map(((group, pair)) => GroupReply {
      model: group.model_and_climate.model,
      climate: group.model_and_climate.climate,
      month: group.month.map(months.name_of),
      comparable: is_comparable(pair, required),
      baseline: SideReply.of(pair.baseline),
      candidate: SideReply.of(pair.candidate),
    }),
  }
}
