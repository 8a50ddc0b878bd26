// Compares two versions within each group of model and climate.
import error
import json { Json }
import settings
import server/http { Request }
import server/verbs { Verbs }
import ./access { Reader }
import ./ledger { Ledger }
import ./mileage { Km }
import ./names { Code, Name, Version }
import ./rates { Exposure, Rate, Ratio, Sample }
import ./scope { Scope }
import ./state { Group, State, database }
import ./verdict { Pair, Required, Side, Standing, Verdict, judge }

pub fn add_routes(edit router: http.Router<Text>) { router.read("GET /comparison", compare) }

data Wanted is http.Query { baseline: Version, candidate: Version, component: Name?, code: Code? }

fn compare(reader: Reader, request: Request, wanted: Wanted) -> Comparison {
  error.check(wanted.baseline != wanted.candidate, "Name two versions.", code: "same_version")
  required = settings.Given<Required>.get()
  database.read(request, state => {
    scope = Scope.of(state, reader, wanted.component, wanted.code)
    Comparison.of(wanted, pairs_by_group(state, scope, wanted), required)
  })
}

// The vehicles of one group that have run one version.
data Cohort { seen: List<Exposure> = [], at_worst: List<Exposure> = [] }

fn Cohort.add(edit self, ledger: Ledger, version: Version, scope: Scope) {
  driven = ledger.mileage.shares.get(:version(version))
  unseen = ledger.unseen_faults.get(version) else 0
  if driven is none and unseen == 0 { return }

  km = driven else 0
  episodes = scope.counts(ledger.episodes).sum(((source, count)) => {
    if source.version == some(version) { count.rated } else { 0 }
  })

  @seen.push(Exposure { km, episodes })
  @at_worst.push(Exposure { km, episodes: episodes + unseen })
}

fn Cohort.side(self) -> Side {
  Side { seen: Sample.of(@seen), at_worst: Sample.of(@at_worst) }
}

// Returns each group in which either version has run, in order of name.
fn pairs_by_group(state: State, scope: Scope, wanted: Wanted) -> List<(Group, Pair)> {
  var cohorts = Map<Group, (Cohort, Cohort)>()
  for row in state.ledgers.all() {
    group = state.vehicles.get(row.key()) else panic("a vehicle is registered before it has a key")
    edit both = cohorts.get_or_insert(group, (Cohort {}, Cohort {}))
    both.0.add(row.value(), wanted.baseline, scope)
    both.1.add(row.value(), wanted.candidate, scope)
  }

  cohorts.retain((_, both) => not both.0.seen.is_empty() or not both.1.seen.is_empty())
  cohorts
    .map((group, both) => (group, Pair { baseline: both.0.side(), candidate: both.1.side() }))
    .sorted_by(((group, _)) => (group.model, group.climate))
}

data VersionReply { version: Version, km: Km, episodes: Int, per_1000_km: Rate? }
VersionReply is Json { writes_null = true }

fn VersionReply.of(version: Version, standing: Standing) -> VersionReply {
  VersionReply { version, km: standing.km, episodes: standing.episodes, per_1000_km: standing.rate }
}

data SideReply { km: Km, episodes: Int, possibly_missing: Int }

fn SideReply.of(side: Side) -> SideReply {
  episodes = side.seen.episodes
  SideReply { km: side.seen.km, episodes, possibly_missing: side.at_worst.episodes - episodes }
}

data GroupReply {
  model: Name,
  climate: Name,
  comparable: Bool,
  baseline: SideReply,
  candidate: SideReply,
}

data Comparison {
  verdict: Verdict,
  baseline: VersionReply,
  candidate: VersionReply,
  ratio: Ratio?,  // of the candidate's rate to the baseline's
  required: Required,
  groups: List<GroupReply>,
}

Comparison is Json { writes_null = true }

fn Comparison.of(wanted: Wanted, pairs: [(Group, Pair)], required: Required) -> Comparison {
  judgment = judge(pairs.map(((_, pair)) => pair), required)
  Comparison {
    verdict: judgment.verdict,
    baseline: VersionReply.of(wanted.baseline, judgment.baseline),
    candidate: VersionReply.of(wanted.candidate, judgment.candidate),
    ratio: match (judgment.candidate.rate, judgment.baseline.rate) {
      (some(candidate), some(baseline)) => Ratio.of(candidate, baseline)
      else => none
    },
    required,
    groups: pairs.map(((group, pair)) => GroupReply {
      model: group.model,
      climate: group.climate,
      comparable: pair.is_comparable(required),
      baseline: SideReply.of(pair.baseline),
      candidate: SideReply.of(pair.candidate),
    }),
  }
}
