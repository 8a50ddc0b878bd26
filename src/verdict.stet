// Decides whether one version is better than another.
part winning

import json { Json }
import ./mileage { Km }
import ./pairs { Contest, Pair }
import ./rates { Rate, adjusted_rate }
import ./samples { Exposure, Sample, VehicleNumber }

pub type Threshold = Km where it > 0

// Each version needs `group_km` in a group for it to be comparable, and `total_km` in all of the
// comparable groups for there to be a verdict. A vehicle counts toward that total for at most
// `max_vehicle_km` on each version.
pub data Required is Json { group_km: Threshold, total_km: Threshold, max_vehicle_km: Threshold }

// What one vehicle did on one version. One with no number is in no other group.
pub data Figures {
  km: Km,
  rated: Int,
  unrated: Int,
  possibly_missing: Int,
  carried: Int = 0,  // how many of those are in gaps that began in an earlier month
  vehicle: VehicleNumber? = none,
}

pub const no_figures = Figures { km: 0, rated: 0, unrated: 0, possibly_missing: 0 }

// One version in one group. Its rate comes from `rated`. The other samples have the same distance,
// and add its unrated episodes, the faults that missing uploads could be hiding, or both.
pub type Side {
  pub readonly vehicles: Frozen<List<Figures>>,
  pub readonly rated: Sample,
  with_unrated: Sample,
  with_possibly_missing: Sample,
  with_both: Sample,
}
  where rated.km == with_unrated.km
    and rated.km == with_possibly_missing.km
    and rated.km == with_both.km
  claim @rated.km == @vehicles.sum(it => it.km)
  claim @rated.episodes == @vehicles.sum(it => it.rated)
  claim @with_unrated.episodes == @vehicles.sum(it => it.rated + it.unrated)
  claim @with_possibly_missing.episodes == @vehicles.sum(it => it.rated + it.possibly_missing)
  claim @with_both.episodes == @vehicles.sum(it => it.rated + it.unrated + it.possibly_missing)

pub fn Side.of(take vehicles: List<Figures>) -> Side {
  claim result.vehicles.value == vehicles

  Side {
    rated: sample(vehicles, it => it.rated),
    with_unrated: sample(vehicles, it => it.rated + it.unrated),
    with_possibly_missing: sample(vehicles, it => it.rated + it.possibly_missing),
    with_both: sample(vehicles, it => it.rated + it.unrated + it.possibly_missing),
    vehicles: Frozen.of(vehicles),
  }
}

fn sample(vehicles: [Figures], episodes: fn(Figures) -> Int) -> Sample {
  claim result.km == vehicles.sum(it => it.km) and result.episodes == vehicles.sum(episodes)

  Sample.of(vehicles.map(it => Exposure { km: it.km, episodes: episodes(it), vehicle: it.vehicle }))
}

pub fn Side.unrated(self) -> Int { @with_unrated.episodes - @rated.episodes }

pub fn Side.possibly_missing(self) -> Int { @with_possibly_missing.episodes - @rated.episodes }

fn Side.without_unrated(self) -> Side {
  claim result.vehicles.value == @vehicles.map(it => Figures { ..it, unrated: 0 })
  claim identical(result.rated, @rated) and identical(result.with_unrated, @rated)
  claim identical(result.with_possibly_missing, @with_possibly_missing)
    and identical(result.with_both, @with_possibly_missing)

  Side {
    ..self,
    vehicles: Frozen.of(@vehicles.map(it => Figures { ..it, unrated: 0 })),
    with_unrated: @rated,
    with_both: @with_possibly_missing,
  }
}

pub fn Side.has_threshold(self, required: Required) -> Bool { @rated.km >= required.group_km }

// Whether this version's own faults, arrived or not, may be what keeps the group from being
// comparable.
fn Side.is_short(self, rival: Side, required: Required) -> Bool {
  rival.has_threshold(required) and not @has_threshold(required) and @with_both.episodes > 0
}

// Whether the group is short, and topping it up gives this version the lower rate even at worst.
fn Side.is_favored(self, rival: Side, required: Required) -> Bool {
  claim result == favors(self, rival, required)

  @is_short(rival, required)
    and i128(@with_both.episodes) * i128(rival.rated.km.units)
      < i128(rival.rated.episodes) * i128(required.group_km.units)
}

// Supposes that one more vehicle drove the rest of the group's threshold, without a fault.
fn Side.topped_up(self, required: Required) -> Side {
  claim result.rated.km == required.group_km
  claim result.vehicles.last() is some(added)
    and result.vehicles.value == @vehicles.value + [added]
    and added is Figures { rated: 0, unrated: 0, possibly_missing: 0, .. }

  rest = Figures { km: required.group_km - @rated.km, rated: 0, unrated: 0, possibly_missing: 0 }
  Side.of(@vehicles.value + [rest])
}

pub fn is_comparable(pair: Pair<Side>, required: Required) -> Bool {
  pair.baseline.has_threshold(required) and pair.candidate.has_threshold(required)
}

pub type Verdict =
  | not_enough_distance
  | no_clear_difference
  | unrated_faults
  | awaiting_uploads
  | uncompared_faults
  | unmatched_faults
  | baseline_better
  | candidate_better

// A version's totals in the comparable groups. It has no rate if there are none.
pub data Standing { km: Km, counted_km: Km, episodes: Int, unrated: Int, rate: Rate? }

pub data Judgment { verdict: Verdict, baseline: Standing, candidate: Standing }

pub fn judge(pairs: [Pair<Side>], required: Required) -> Judgment {
  claim (result.verdict is not :not_enough_distance) == has_enough_distance(pairs, required)

  // A version that hardly anyone has driven neither wins nor loses, however the groups fall.
  claim if result.verdict is :baseline_better | :candidate_better {
    pairs.sum(pair => pair.baseline.rated.km) >= required.total_km
      and pairs.sum(pair => pair.candidate.rated.km) >= required.total_km
  }

  // Nor does one that too few vehicles have run, whatever their odometers say.
  claim if result.verdict is :baseline_better | :candidate_better {
    has_enough_vehicles(baseline_sides(comparable(pairs, required)), required)
      and has_enough_vehicles(candidate_sides(comparable(pairs, required)), required)
  }

  // Nor does one that was never driven in the same kind of car and climate as the other.
  claim if result.verdict is :baseline_better | :candidate_better {
    any pair in pairs { pair.baseline.rated.km > 0 and pair.candidate.rated.km > 0 }
  }

  // A version wins just if it's clearly ahead with its unrated episodes and its missing events
  // counted against it, both in the comparable groups and in each trial of its short groups.
  spec of_candidate = candidate_sides(comparable(pairs, required))
  spec of_baseline = baseline_sides(comparable(pairs, required))
  claim if has_enough_distance(pairs, required) {
    result.verdict
      == if leads(of_candidate) {
        outcome(of_candidate, candidate_sides(pairs), required, :candidate_better)
      } else if leads(of_baseline) {
        outcome(of_baseline, baseline_sides(pairs), required, :baseline_better)
      } else {
        :no_clear_difference
      }
  }

  // So `wins` asks no more and no less of a version than this does.
  claim (result.verdict is :candidate_better) == deserves_win(candidate_sides(pairs), required)

  // The totals and the rates are those of the comparable groups, with no supposed distance.
  claim result.baseline.sums_up(of_baseline) and result.candidate.sums_up(of_candidate)
  claim result.baseline.counted_km == countable_km(of_baseline, required)
  claim result.candidate.counted_km == countable_km(of_candidate, required)

  for_baseline = pairs.map(it => it.for_baseline())
  for_candidate = pairs.map(it => it.for_candidate())
  prove identical(for_baseline, baseline_sides(pairs))
  prove identical(for_candidate, candidate_sides(pairs))
  prove identical(rival_sides(of_candidate), of_baseline)
  proof comparable_either_way(pairs, required)
  baseline = standing(keep_comparable(for_baseline, required), required)
  candidate = standing(keep_comparable(for_candidate, required), required)
  proof comparable_distance_is_limited(pairs, required)
  prove baseline.km == of_baseline.sum(it => it.own.rated.km)
  prove candidate.km == of_candidate.sum(it => it.own.rated.km)
  prove both_have_enough(baseline, candidate, required) == has_enough_distance(pairs, required)
  if not both_have_enough(baseline, candidate, required) {
    return Judgment { verdict: :not_enough_distance, baseline, candidate }
  }

  verdict = verdict_if_ahead(for_candidate, required, win: :candidate_better)
    else verdict_if_ahead(for_baseline, required, win: :baseline_better)
    else :no_clear_difference
  Judgment { verdict, baseline, candidate }
}

// Given every group, says whether the version has all that `judge` asks of a winner.
pub fn wins(groups: [Contest<Side>], required: Required) -> Bool {
  claim result == deserves_win(groups, required)

  compared = keep_comparable(groups, required)
  for_rival = compared.map(it => it.for_rival())
  prove identical(for_rival, rival_sides(compared))
  both_have_enough(standing(compared, required), standing(for_rival, required), required)
    and lead(compared) is :holds
    and keeps_win(groups, required)
}

fn keep_comparable(groups: [Contest<Side>], required: Required) -> List<Contest<Side>> {
  claim identical(result, comparable_contests(groups, required))

  groups.filter(it => it.own.has_threshold(required) and it.rival.has_threshold(required))
}

fn both_have_enough(a: Standing, b: Standing, required: Required) -> Bool {
  min(a.counted_km, b.counted_km) >= required.total_km
}

fn standing(groups: [Contest<Side>], required: Required) -> Standing {
  claim result.sums_up(groups)
  claim result.km == groups.sum(it => it.own.rated.km)
  claim result.counted_km == countable_km(groups, required)
  claim result.counted_km <= result.km
  claim if result.counted_km >= required.total_km { has_enough_vehicles(groups, required) }

  driven = vehicle_distances(groups.flat_map(it => it.own.vehicles.value))
  proof figures_have_all_distance(groups)  // This keeps the search short.
  proof count_is_limited(driven, required.max_vehicle_km)
  rated = groups.map(it => Contest { own: it.own.rated, rival: it.rival.rated })
  Standing {
    km: groups.sum(it => it.own.rated.km),
    counted_km: driven.sum(km => min(km, required.max_vehicle_km)),
    episodes: groups.sum(it => it.own.rated.episodes),
    unrated: groups.sum(it => it.own.unrated()),
    rate: if groups.is_empty() { none } else { adjusted_rate(rated) },
  }
}

fn vehicle_distances(all_figures: [Figures]) -> List<Km> {
  claim result == distances(all_figures)
  claim result.sum() == all_figures.sum(it => it.km)

  var unnumbered = List<Km>(), by_number = List<Km>()
  for at, figures in all_figures {
    invariant unnumbered == all_figures[..at].filter(it => it.vehicle is none).map(it => it.km)
    invariant by_number.size == numbers_used(all_figures[..at])
    invariant every number: Int {
      (by_number.get(number) else 0) == distance_of(number, all_figures[..at])
    }

    invariant unnumbered.sum() + by_number.sum() == all_figures[..at].sum(it => it.km)

    if figures.vehicle is some(number) {
      by_number.grow_to(Int(number) + 1, 0)
      by_number[number] += figures.km
    } else {
      unnumbered.push(figures.km)
    }
  }

  unnumbered + by_number
}

// Given every group, comparable or not, returns none unless the version is clearly ahead.
fn verdict_if_ahead(groups: [Contest<Side>], required: Required, win: Verdict) -> Verdict? {
  spec compared = comparable_contests(groups, required)
  claim result
    == if leads(compared) { some(outcome(compared, groups, required, win)) } else { none }

  match lead(keep_comparable(groups, required)) {
    :not_ahead => none
    :undone_by_unrated => :unrated_faults
    :undone_by_possibly_missing => :awaiting_uploads
    :holds => if keeps_win(groups, required) { win } else { :uncompared_faults }
  }
}

// A lead only holds if the version would stay clearly ahead with its unrated episodes, and with the
// faults that it may not have uploaded yet.
type Lead = not_ahead | undone_by_unrated | undone_by_possibly_missing | holds

fn lead(groups: [Contest<Side>]) -> Lead {
  claim result
    == if not leads(groups) {
      Lead.not_ahead
    } else if not survives_unrated(groups) {
      Lead.undone_by_unrated
    } else if not survives_possibly_missing(groups) {
      Lead.undone_by_possibly_missing
    } else {
      Lead.holds
    }

  rival = rival_rate(groups, own => own.rated)
  if not own_rate(groups, own => own.rated).is_clearly_below(rival) { return :not_ahead }

  // The rival's interval depends on how this version's episodes clump, including the unrated ones.
  rival_with_unrated = rival_rate(groups, own => own.with_unrated)
  if not own_rate(groups, own => own.with_unrated).is_clearly_below(rival_with_unrated) {
    return :undone_by_unrated
  }

  // Episodes that are spread evenly can narrow an interval, so the second test doesn't imply the
  // first. Without that one, unrated episodes could turn a wait into a win.
  survives = own_rate(groups, own => own.with_possibly_missing).is_clearly_below(rival)
    and own_rate(groups, own => own.with_both).is_clearly_below(rival_with_unrated)
  if survives { :holds } else { :undone_by_possibly_missing }
}

// Given every group, comparable or not, says whether the version's win stands. A fault that makes a
// group short also brings it supposed distance, which could outweigh its other short groups. So the
// win also has to stand without the groups that favor it, and without its unrated episodes.
fn keeps_win(groups: [Contest<Side>], required: Required) -> Bool {
  claim result == passes_every_trial(groups, required)

  // Without its unrated episodes more groups may favor it, so both orders are tried.
  (unfavorable, rated) = (drop_favoring(groups, required), drop_unrated(groups))
  survives_short_groups(groups, required)
    and survives_short_groups(unfavorable, required)
    and survives_short_groups(rated, required)
    and survives_short_groups(drop_favoring(rated, required), required)
    and survives_short_groups(drop_unrated(unfavorable), required)
}

fn drop_favoring(groups: [Contest<Side>], required: Required) -> List<Contest<Side>> {
  claim identical(result, not_favoring(groups, required))

  groups.filter(it => not it.own.is_favored(it.rival, required))
}

fn drop_unrated(groups: [Contest<Side>]) -> List<Contest<Side>> {
  claim identical(result, ignoring_unrated(groups))

  groups.map(it => Contest { own: it.own.without_unrated(), rival: it.rival })
}

// A group that's short only by its missing events may take a win away, but mustn't give one.
fn survives_short_groups(groups: [Contest<Side>], required: Required) -> Bool {
  claim result == passes_both_trials(groups, required)

  known = groups.filter(it => it.own.has_threshold(required) or it.own.with_unrated.episodes > 0)
  wins_topped_up(groups, required) and wins_topped_up(known, required)
}

// Whether the version would still win if all these short groups were made comparable together.
fn wins_topped_up(groups: [Contest<Side>], required: Required) -> Bool {
  claim result == passes_trial(groups, required)

  topped_up = groups.map(it => Contest {
    own: if it.own.is_short(it.rival, required) { it.own.topped_up(required) } else { it.own },
    rival: it.rival,
  })

  supposed = keep_comparable(topped_up, required)
  prove identical(supposed, with_short_groups(groups, required))
  lead(supposed) is :holds
}

// In both of these, `counted` picks the version's sample. The rival only ever has its rated
// episodes.
fn own_rate(groups: [Contest<Side>], counted: fn(Side) -> Sample) -> Rate {
  adjusted_rate(groups.map(it => Contest { own: counted(it.own), rival: it.rival.rated }))
}

fn rival_rate(groups: [Contest<Side>], counted: fn(Side) -> Sample) -> Rate {
  adjusted_rate(groups.map(it => Contest { own: it.rival.rated, rival: counted(it.own) }))
}
