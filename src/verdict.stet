// Decides whether one version is better than another.
part winning

import json { Json }
import ./mileage { Km }
import ./pairs { Contest, Pair }
import ./rates { Exposure, Rate, Sample, VehicleNumber, adjusted_rate }

pub type Threshold = Km where it > 0

// Each version needs `group_km` in a group for it to be comparable, and `total_km` in all of the
// comparable groups for there to be a verdict. A vehicle counts toward that total for at most
// `max_vehicle_km` on each version.
pub data Required is Json { group_km: Threshold, total_km: Threshold, max_vehicle_km: Threshold }

// What one vehicle did on one version. One with no number is in no other group.
pub data Figures {
  km: Km,
  rated: Int,
  unrated: Int,
  possibly_missing: Int,
  carried: Int = 0,  // how many of those are in gaps that began in an earlier month
  vehicle: VehicleNumber? = none,
}

// One version in one group. Its rate comes from `rated`. The other samples have the same distance,
// and add its unrated episodes, the faults that missing uploads could be hiding, or both.
pub type Side {
  pub readonly vehicles: Frozen<List<Figures>>,
  pub readonly rated: Sample,
  with_unrated: Sample,
  with_possibly_missing: Sample,
  with_both: Sample,
}
  where rated.km == with_unrated.km
    and rated.km == with_possibly_missing.km
    and rated.km == with_both.km
  claim @rated.km == @vehicles.sum(it => it.km)
  claim @rated.episodes == @vehicles.sum(it => it.rated)
  claim @with_unrated.episodes == @vehicles.sum(it => it.rated + it.unrated)
  claim @with_possibly_missing.episodes == @vehicles.sum(it => it.rated + it.possibly_missing)
  claim @with_both.episodes == @vehicles.sum(it => it.rated + it.unrated + it.possibly_missing)

pub fn Side.of(take vehicles: List<Figures>) -> Side {
  claim result.vehicles.value == vehicles

  Side {
    rated: sample(vehicles, it => it.rated),
    with_unrated: sample(vehicles, it => it.rated + it.unrated),
    with_possibly_missing: sample(vehicles, it => it.rated + it.possibly_missing),
    with_both: sample(vehicles, it => it.rated + it.unrated + it.possibly_missing),
    vehicles: Frozen.of(vehicles),
  }
}

fn sample(vehicles: [Figures], episodes: fn(Figures) -> Int) -> Sample {
  claim result.km == vehicles.sum(it => it.km) and result.episodes == vehicles.sum(episodes)

  Sample.of(vehicles.map(it => Exposure { km: it.km, episodes: episodes(it), vehicle: it.vehicle }))
}

pub fn Side.unrated(self) -> Int { @with_unrated.episodes - @rated.episodes }

pub fn Side.possibly_missing(self) -> Int { @with_possibly_missing.episodes - @rated.episodes }

fn Side.without_unrated(self) -> Side {
  claim result.vehicles.value == @vehicles.map(it => Figures { ..it, unrated: 0 })
  claim identical(result.rated, @rated) and identical(result.with_unrated, @rated)
  claim identical(result.with_possibly_missing, @with_possibly_missing)
    and identical(result.with_both, @with_possibly_missing)

  Side {
    ..self,
    vehicles: Frozen.of(@vehicles.map(it => Figures { ..it, unrated: 0 })),
    with_unrated: @rated,
    with_both: @with_possibly_missing,
  }
}

pub fn Side.has_threshold(self, required: Required) -> Bool { @rated.km >= required.group_km }

// Whether this version's own faults, arrived or not, may be what keeps the group from being
// comparable.
fn Side.is_short(self, rival: Side, required: Required) -> Bool {
  rival.has_threshold(required) and not @has_threshold(required) and @with_both.episodes > 0
}

// Whether the group is short, and topping it up gives this version the lower rate even at worst.
fn Side.is_favored(self, rival: Side, required: Required) -> Bool {
  claim result == favors(self, rival, required)

  @is_short(rival, required)
    and i128(@with_both.episodes) * i128(rival.rated.km.units)
      < i128(rival.rated.episodes) * i128(required.group_km.units)
}

// Supposes that one more vehicle drove the rest of the group's threshold, without a fault.
fn Side.topped_up(self, required: Required) -> Side {
  claim result.rated.km == required.group_km
  claim result.vehicles.last() is some(added)
    and result.vehicles.value == @vehicles.value + [added]
    and added is Figures { rated: 0, unrated: 0, possibly_missing: 0, .. }

  rest = Figures { km: required.group_km - @rated.km, rated: 0, unrated: 0, possibly_missing: 0 }
  Side.of(@vehicles.value + [rest])
}

pub fn is_comparable(pair: Pair<Side>, required: Required) -> Bool {
  pair.baseline.has_threshold(required) and pair.candidate.has_threshold(required)
}

pub type Verdict =
  | not_enough_distance
  | no_clear_difference
  | unrated_faults
  | awaiting_uploads
  | uncompared_faults
  | unmatched_faults
  | baseline_better
  | candidate_better

// A version's totals in the comparable groups. It has no rate if there are none.
pub data Standing { km: Km, counted_km: Km, episodes: Int, unrated: Int, rate: Rate? }

pub data Judgment { verdict: Verdict, baseline: Standing, candidate: Standing }

spec fn comparable(pairs: [Pair<Side>], required: Required) -> [Pair<Side>] {
  claim result.sum(pair => pair.baseline.rated.km) <= pairs.sum(pair => pair.baseline.rated.km)
  claim result.sum(pair => pair.candidate.rated.km) <= pairs.sum(pair => pair.candidate.rated.km)

  pairs.filter(pair => {
    pair.baseline.rated.km >= required.group_km and pair.candidate.rated.km >= required.group_km
  })
}

spec fn has_enough_distance(pairs: [Pair<Side>], required: Required) -> Bool {
  countable_km(baseline_sides(comparable(pairs, required)), required) >= required.total_km
    and countable_km(candidate_sides(comparable(pairs, required)), required) >= required.total_km
}

pub fn judge(pairs: [Pair<Side>], required: Required) -> Judgment {
  claim (result.verdict is not :not_enough_distance) == has_enough_distance(pairs, required)

  // A version that hardly anyone has driven neither wins nor loses, however the groups fall.
  claim if result.verdict is :baseline_better | :candidate_better {
    pairs.sum(pair => pair.baseline.rated.km) >= required.total_km
      and pairs.sum(pair => pair.candidate.rated.km) >= required.total_km
  }

  // Nor does one that too few vehicles have run, whatever their odometers say.
  claim if result.verdict is :baseline_better | :candidate_better {
    has_enough_vehicles(baseline_sides(comparable(pairs, required)), required)
      and has_enough_vehicles(candidate_sides(comparable(pairs, required)), required)
  }

  // Nor does one that was never driven in the same kind of car and climate as the rival.
  claim if result.verdict is :baseline_better | :candidate_better {
    any pair in pairs { pair.baseline.rated.km > 0 and pair.candidate.rated.km > 0 }
  }

  // A version wins just if it's clearly ahead with its unrated episodes and its missing events
  // counted against it, both in the comparable groups and in each trial of its short groups.
  spec for_candidate = candidate_sides(comparable(pairs, required))
  spec for_baseline = baseline_sides(comparable(pairs, required))
  claim if has_enough_distance(pairs, required) {
    result.verdict
      == if leads(for_candidate) {
        outcome(for_candidate, candidate_sides(pairs), required, :candidate_better)
      } else if leads(for_baseline) {
        outcome(for_baseline, baseline_sides(pairs), required, :baseline_better)
      } else {
        :no_clear_difference
      }
  }

  // The totals and the rates are those of the comparable groups, with no supposed distance.
  claim result.baseline.sums_up(for_baseline) and result.candidate.sums_up(for_candidate)
  claim result.baseline.counted_km == countable_km(for_baseline, required)
  claim result.candidate.counted_km == countable_km(for_candidate, required)

  compared = pairs.filter(pair => is_comparable(pair, required))
  prove identical(compared, comparable(pairs, required))
  baseline_first = compared.map(it => it.for_baseline())
  candidate_first = compared.map(it => it.for_candidate())
  prove identical(baseline_first, for_baseline) and identical(candidate_first, for_candidate)
  baseline = standing(baseline_first, required)
  candidate = standing(candidate_first, required)
  prove (min(baseline.counted_km, candidate.counted_km) >= required.total_km)
    == has_enough_distance(pairs, required)
  if min(baseline.counted_km, candidate.counted_km) < required.total_km {
    return Judgment { verdict: :not_enough_distance, baseline, candidate }
  }

  verdict = lead(candidate_first, :candidate_better)
    else lead(baseline_first, :baseline_better)
    else :no_clear_difference
  winner_first = match verdict {
    :baseline_better => pairs.map(it => it.for_baseline())
    :candidate_better => pairs.map(it => it.for_candidate())
    else => return Judgment { verdict, baseline, candidate }
  }

  prove identical(
    winner_first,
    if verdict is :baseline_better { baseline_sides(pairs) } else { candidate_sides(pairs) },
  )
  stands = keeps_win(winner_first, verdict, required)
  Judgment { verdict: if stands { verdict } else { :uncompared_faults }, baseline, candidate }
}

fn standing(groups: [Contest<Side>], required: Required) -> Standing {
  claim result.sums_up(groups)
  claim result.km == groups.sum(it => it.own.rated.km)
  claim result.counted_km == countable_km(groups, required)
  claim result.counted_km <= result.km
  claim if result.counted_km >= required.total_km { has_enough_vehicles(groups, required) }

  driven = vehicle_distances(groups.flat_map(it => it.own.vehicles.value))
  proof figures_have_all_distance(groups)  // This keeps the search short.
  proof count_is_limited(driven, required.max_vehicle_km)
  rated = groups.map(it => Contest { own: it.own.rated, rival: it.rival.rated })
  Standing {
    km: groups.sum(it => it.own.rated.km),
    counted_km: driven.sum(km => min(km, required.max_vehicle_km)),
    episodes: groups.sum(it => it.own.rated.episodes),
    unrated: groups.sum(it => it.own.unrated()),
    rate: if groups.is_empty() { none } else { adjusted_rate(rated) },
  }
}

fn vehicle_distances(all_figures: [Figures]) -> List<Km> {
  claim result == distances(all_figures)
  claim result.sum() == all_figures.sum(it => it.km)

  var unnumbered = List<Km>(), by_number = List<Km>()
  for at, figures in all_figures {
    invariant unnumbered == all_figures[..at].filter(it => it.vehicle is none).map(it => it.km)
    invariant by_number.size == numbers_used(all_figures[..at])
    invariant every number: Int {
      (by_number.get(number) else 0) == distance_of(number, all_figures[..at])
    }

    invariant unnumbered.sum() + by_number.sum() == all_figures[..at].sum(it => it.km)

    if figures.vehicle is some(number) {
      by_number.grow_to(Int(number) + 1, 0)
      by_number[number] += figures.km
    } else {
      unnumbered.push(figures.km)
    }
  }

  unnumbered + by_number
}

// Returns none unless that version is clearly ahead. It only wins if it would stay ahead with its
// unrated episodes, and with the faults that it may not have uploaded yet.
fn lead(groups: [Contest<Side>], win: Verdict) -> Verdict? {
  claim result is none | some(:unrated_faults) | some(:awaiting_uploads) or result == some(win)
  claim result
    == if not leads(groups) {
      none
    } else if not survives_unrated(groups) {
      some(Verdict.unrated_faults)
    } else if not survives_possibly_missing(groups) {
      some(Verdict.awaiting_uploads)
    } else {
      some(win)
    }

  rival = rival_rate(groups, own => own.rated)
  if not own_rate(groups, own => own.rated).is_clearly_below(rival) { return none }

  // The rival's interval depends on how this version's episodes clump, including the unrated ones.
  rival_with_unrated = rival_rate(groups, own => own.with_unrated)
  if not own_rate(groups, own => own.with_unrated).is_clearly_below(rival_with_unrated) {
    return :unrated_faults
  }

  // Episodes that are spread evenly can narrow an interval, so the second test doesn't imply the
  // first. Without that one, unrated episodes could turn a wait into a win.
  survives = own_rate(groups, own => own.with_possibly_missing).is_clearly_below(rival)
    and own_rate(groups, own => own.with_both).is_clearly_below(rival_with_unrated)
  if survives { win } else { :awaiting_uploads }
}

// Given every group, comparable or not, says whether the version's win stands. A fault that
// makes a group short also brings it supposed distance, which could outweigh its other short
// groups. So the win also has to stand without the groups that favor it, and without its unrated
// episodes.
fn keeps_win(groups: [Contest<Side>], win: Verdict, required: Required) -> Bool {
  proved require win is :baseline_better | :candidate_better
  claim result == passes_every_trial(groups, required)

  // Without its unrated episodes more groups may favor it, so both orders are tried.
  (unfavorable, rated) = (drop_favoring(groups, required), drop_unrated(groups))
  survives_short_groups(groups, win, required)
    and survives_short_groups(unfavorable, win, required)
    and survives_short_groups(rated, win, required)
    and survives_short_groups(drop_favoring(rated, required), win, required)
    and survives_short_groups(drop_unrated(unfavorable), win, required)
}

fn drop_favoring(groups: [Contest<Side>], required: Required) -> List<Contest<Side>> {
  claim identical(result, not_favoring(groups, required))

  groups.filter(it => not it.own.is_favored(it.rival, required))
}

fn drop_unrated(groups: [Contest<Side>]) -> List<Contest<Side>> {
  claim identical(result, ignoring_unrated(groups))

  groups.map(it => Contest { own: it.own.without_unrated(), rival: it.rival })
}

// A group that's short only by its missing events may take a win away, but mustn't give one.
fn survives_short_groups(groups: [Contest<Side>], win: Verdict, required: Required) -> Bool {
  proved require win is :baseline_better | :candidate_better
  claim result == passes_both_trials(groups, required)

  known = groups.filter(it => it.own.has_threshold(required) or it.own.with_unrated.episodes > 0)
  wins_topped_up(groups, win, required) and wins_topped_up(known, win, required)
}

// Whether the version would still win if all these short groups were made comparable
// together.
fn wins_topped_up(groups: [Contest<Side>], win: Verdict, required: Required) -> Bool {
  proved require win is :baseline_better | :candidate_better
  claim result == passes_trial(groups, required)

  supposed = groups
    .map(it => {
      own = if it.own.is_short(it.rival, required) { it.own.topped_up(required) } else { it.own }
      Contest { own, rival: it.rival }
    })
    .filter(it => it.own.has_threshold(required) and it.rival.has_threshold(required))
  prove identical(supposed, with_short_groups(groups, required))
  lead(supposed, win) == some(win)
}

// In both of these, `counted` picks the version's sample. The rival only ever has its rated
// episodes.
fn own_rate(groups: [Contest<Side>], counted: fn(Side) -> Sample) -> Rate {
  adjusted_rate(groups.map(it => Contest { own: counted(it.own), rival: it.rival.rated }))
}

fn rival_rate(groups: [Contest<Side>], counted: fn(Side) -> Sample) -> Rate {
  adjusted_rate(groups.map(it => Contest { own: it.rival.rated, rival: counted(it.own) }))
}
