// What it takes to win, in the terms that the claims in verdict.stet use.
part of verdict

spec fn candidate_sides(pairs: [Pair<Side>]) -> [Contest<Side>] {
  pairs.map(pair => Contest { own: pair.candidate, rival: pair.baseline })
}

spec fn baseline_sides(pairs: [Pair<Side>]) -> [Contest<Side>] {
  pairs.map(pair => Contest { own: pair.baseline, rival: pair.candidate })
}

spec fn rival_sides(groups: [Contest<Side>]) -> [Contest<Side>] {
  groups.map(it => Contest { own: it.rival, rival: it.own })
}

spec fn comparable(pairs: [Pair<Side>], required: Required) -> [Pair<Side>] {
  claim result.sum(pair => pair.baseline.rated.km) <= pairs.sum(pair => pair.baseline.rated.km)
  claim result.sum(pair => pair.candidate.rated.km) <= pairs.sum(pair => pair.candidate.rated.km)

  pairs.filter(pair => {
    pair.baseline.rated.km >= required.group_km and pair.candidate.rated.km >= required.group_km
  })
}

spec fn comparable_contests(groups: [Contest<Side>], required: Required) -> [Contest<Side>] {
  groups.filter(
    it => it.own.rated.km >= required.group_km and it.rival.rated.km >= required.group_km
  )
}

spec fn has_enough_distance(pairs: [Pair<Side>], required: Required) -> Bool {
  countable_km(baseline_sides(comparable(pairs, required)), required) >= required.total_km
    and countable_km(candidate_sides(comparable(pairs, required)), required) >= required.total_km
}

spec fn own_figures(groups: [Contest<Side>]) -> [Figures] {
  groups.flat_map(it => it.own.vehicles.value)
}

// One more than the highest number of a vehicle.
spec fn numbers_used(all_figures: [Figures]) -> Int {
  claim result >= 0
  claim every figures in all_figures {
    if figures.vehicle is some(number) { number < result }
  }

  last = all_figures.last() else return 0
  earlier = numbers_used(all_figures[..all_figures.size - 1])
  if last.vehicle is some(number) { max(earlier, Int(number) + 1) } else { earlier }
}

spec fn distance_of(number: Int, all_figures: [Figures]) -> Km {
  all_figures.sum(it => if it.vehicle is some(own) and own == number { it.km } else { 0 })
}

// Each vehicle's whole distance. A number that isn't among these has none.
spec fn distances(all_figures: [Figures]) -> [Km] {
  opaque
  all_figures.filter(it => it.vehicle is none).map(it => it.km)
    + range_list(0, numbers_used(all_figures)).map(number => distance_of(number, all_figures))
}

spec fn countable_km(groups: [Contest<Side>], required: Required) -> Km {
  opaque
  distances(own_figures(groups)).sum(km => min(km, required.max_vehicle_km))
}

spec fn has_enough_vehicles(groups: [Contest<Side>], required: Required) -> Bool {
  opaque
  required.max_vehicle_km * distances(own_figures(groups)).count(km => km > 0) >= required.total_km
}

// The version's rate is clearly below its rival's, with the episodes in `counted` against it, and
// only rated ones against the rival. Just those in `known` affect the rival's interval.
spec fn is_ahead(
  groups: [Contest<Side>],
  counted: fn(Side) -> Sample,
  known: fn(Side) -> Sample,
) -> Bool {
  opaque
  own = groups.map(it => Contest { own: counted(it.own), rival: it.rival.rated })
  rival = groups.map(it => Contest { own: it.rival.rated, rival: known(it.own) })
  can_rate(own) and can_rate(rival) and adjusted_rate(own).is_clearly_below(adjusted_rate(rival))
}

spec fn can_rate(groups: [Contest<Sample>]) -> Bool {
  not groups.is_empty() and groups.all(it => it.own.km > 0 and it.rival.km > 0)
}

spec fn leads(groups: [Contest<Side>]) -> Bool { is_ahead(groups, it => it.rated, it => it.rated) }

spec fn survives_unrated(groups: [Contest<Side>]) -> Bool {
  leads(groups) and is_ahead(groups, it => it.with_unrated, it => it.with_unrated)
}

spec fn survives_possibly_missing(groups: [Contest<Side>]) -> Bool {
  survives_unrated(groups)
    and is_ahead(groups, it => it.with_possibly_missing, it => it.rated)
    and is_ahead(groups, it => it.with_both, it => it.with_unrated)
}

// The comparable groups, and those that are short for the version, made comparable.
spec fn with_short_groups(groups: [Contest<Side>], required: Required) -> [Contest<Side>] {
  groups
    .map(it => {
      is_short =
        it.own.rated.km < required.group_km <= it.rival.rated.km and it.own.with_both.episodes > 0
      Contest { own: if is_short { it.own.topped_up(required) } else { it.own }, rival: it.rival }
    })
    .filter(it => it.own.rated.km >= required.group_km and it.rival.rated.km >= required.group_km)
}

// The group is short, and all that's held against the version, over the threshold, is fewer per km
// than its rival's rated episodes.
spec fn favors(own: Side, rival: Side, required: Required) -> Bool {
  own.rated.km < required.group_km <= rival.rated.km
    and own.with_both.episodes > 0
    and own.with_both.episodes * rival.rated.km.units
      < rival.rated.episodes * required.group_km.units
}

spec fn not_favoring(groups: [Contest<Side>], required: Required) -> [Contest<Side>] {
  groups.filter(it => not favors(it.own, it.rival, required))
}

spec fn ignoring_unrated(groups: [Contest<Side>]) -> [Contest<Side>] {
  groups.map(it => Contest { own: it.own.without_unrated(), rival: it.rival })
}

spec fn driven_or_faulty(groups: [Contest<Side>], required: Required) -> [Contest<Side>] {
  groups.filter(it => it.own.rated.km >= required.group_km or it.own.with_unrated.episodes > 0)
}

// Every real list is within the size that this tests, but a proof's needn't be.
spec fn passes_trial(groups: [Contest<Side>], required: Required) -> Bool {
  opaque
  groups.size <= Size.max_items() and survives_possibly_missing(with_short_groups(groups, required))
}

spec fn passes_both_trials(groups: [Contest<Side>], required: Required) -> Bool {
  opaque
  passes_trial(groups, required) and passes_trial(driven_or_faulty(groups, required), required)
}

spec fn passes_every_trial(groups: [Contest<Side>], required: Required) -> Bool {
  opaque
  passes_both_trials(groups, required)
    and passes_both_trials(not_favoring(groups, required), required)
    and passes_both_trials(ignoring_unrated(groups), required)
    and passes_both_trials(not_favoring(ignoring_unrated(groups), required), required)
    and passes_both_trials(ignoring_unrated(not_favoring(groups, required)), required)
}

// The verdict on a version that leads.
spec fn outcome(
  compared: [Contest<Side>],
  all: [Contest<Side>],
  required: Required,
  win: Verdict,
) -> Verdict {
  if not survives_unrated(compared) { return :unrated_faults }
  if not survives_possibly_missing(compared) { return :awaiting_uploads }
  if passes_every_trial(all, required) { win } else { :uncompared_faults }
}

spec fn deserves_win(groups: [Contest<Side>], required: Required) -> Bool {
  compared = comparable_contests(groups, required)
  countable_km(compared, required) >= required.total_km
    and countable_km(rival_sides(compared), required) >= required.total_km
    and survives_possibly_missing(compared)
    and passes_every_trial(groups, required)
}

spec fn Standing.sums_up(self, groups: [Contest<Side>]) -> Bool {
  opaque
  rated = groups.map(it => Contest { own: it.own.rated, rival: it.rival.rated })
  @km == groups.sum(it => it.own.rated.km)
    and @episodes == groups.sum(it => it.own.rated.episodes)
    and if can_rate(rated) { identical(@rate, some(adjusted_rate(rated))) } else { @rate is none }
}

spec fn Standing.beats(self, other: Standing) -> Bool {
  @rate is some(own) and other.rate is some(rival) and own.is_clearly_below(rival)
}

// A verdict never contradicts the rates that are shown beside it. Nor does a version ever lose
// without a rated episode in a comparable group.
pub proof fn no_version_loses_unfairly(
  pairs: [Pair<Side>],
  required: Required,
  judgment: Judgment,
) {
  require judge(pairs, required) returns _, identical(judgment, judge(pairs, required))
  claim if judgment.verdict is :candidate_better {
    judgment.candidate.beats(judgment.baseline)
      and any pair in comparable(pairs, required) { pair.baseline.rated.episodes != 0 }
  }

  claim if judgment.verdict is :baseline_better {
    judgment.baseline.beats(judgment.candidate)
      and any pair in comparable(pairs, required) { pair.candidate.rated.episodes != 0 }
  }

  for_baseline = baseline_sides(comparable(pairs, required))
  for_candidate = candidate_sides(comparable(pairs, required))
  if judgment.verdict is :candidate_better {
    leader_beats_rival(for_candidate, for_baseline, judgment.candidate, judgment.baseline)
  }

  if judgment.verdict is :baseline_better {
    leader_beats_rival(for_baseline, for_candidate, judgment.baseline, judgment.candidate)
  }
}

proof fn leader_beats_rival(
  groups: [Contest<Side>],
  swapped: [Contest<Side>],
  leader: Standing,
  rival: Standing,
) {
  require swapped.size == groups.size
  require every i in 0..groups.size {
    identical(swapped[i], Contest { own: groups[i].rival, rival: groups[i].own })
  }

  require leads(groups), leader.sums_up(groups), rival.sums_up(swapped)
  claim leader.beats(rival)
  claim any it in swapped { it.own.rated.episodes != 0 }

  prove identical(
    swapped.map(it => Contest { own: it.own.rated, rival: it.rival.rated }),
    groups.map(it => Contest { own: it.rival.rated, rival: it.own.rated }),
  )
}

proof fn comparable_either_way(pairs: [Pair<Side>], required: Required) {
  spec compared = comparable(pairs, required)
  claim identical(comparable_contests(baseline_sides(pairs), required), baseline_sides(compared))
  claim identical(comparable_contests(candidate_sides(pairs), required), candidate_sides(compared))
}

proof fn comparable_distance_is_limited(pairs: [Pair<Side>], required: Required) {
  spec compared = comparable(pairs, required)
  claim baseline_sides(compared).sum(it => it.own.rated.km) <= pairs.sum(it => it.baseline.rated.km)
  claim candidate_sides(compared).sum(it => it.own.rated.km)
    <= pairs.sum(it => it.candidate.rated.km)
}

proof fn count_is_limited(driven: [Km], limit: Km) {
  require limit > 0
  claim driven.sum(km => min(km, limit)) <= limit * driven.count(km => km > 0)
  claim driven.sum(km => min(km, limit)) <= driven.sum()

  if driven.size > 0 { count_is_limited(driven[..driven.size - 1], limit) }
}

proof fn figures_have_all_distance(groups: [Contest<Side>]) {
  claim own_figures(groups).sum(it => it.km) == groups.sum(it => it.own.rated.km)

  if groups.size > 0 { figures_have_all_distance(groups[..groups.size - 1]) }
}
