// Decides whether one version is better than another.
import json { Json }
import ./mileage { Km }
import ./rates { Rate, Sample, adjusted_rate }

pub type Threshold = Km where it > 0

// Each version needs `group_km` in a group for it to be comparable, and `total_km` in all of the
// comparable groups for there to be a verdict.
pub data Required is Json { group_km: Threshold, total_km: Threshold }

// One version in one group. `at_worst` adds the faults that missing uploads could be hiding.
pub data Side { seen: Sample, at_worst: Sample } where seen.km == at_worst.km

pub data Pair { baseline: Side, candidate: Side }

pub fn Pair.is_comparable(self, required: Required) -> Bool {
  min(@baseline.seen.km, @candidate.seen.km) >= required.group_km
}

pub type Verdict =
  | not_enough_distance
  | no_clear_difference
  | awaiting_uploads
  | baseline_better
  | candidate_better

// A version's totals in the comparable groups. It has no rate if there are none.
pub data Standing { km: Km, episodes: Int, rate: Rate? }

pub data Judgment { verdict: Verdict, baseline: Standing, candidate: Standing }

spec fn matched(pairs: [Pair], required: Required) -> [Pair] {
  claim result.sum(pair => pair.baseline.seen.km) <= pairs.sum(pair => pair.baseline.seen.km)
  claim result.sum(pair => pair.candidate.seen.km) <= pairs.sum(pair => pair.candidate.seen.km)

  pairs.filter(pair => {
    pair.baseline.seen.km >= required.group_km and pair.candidate.seen.km >= required.group_km
  })
}

spec fn has_enough_distance(pairs: [Pair], required: Required) -> Bool {
  matched(pairs, required).sum(pair => pair.baseline.seen.km) >= required.total_km
    and matched(pairs, required).sum(pair => pair.candidate.seen.km) >= required.total_km
}

pub fn judge(pairs: [Pair], required: Required) -> Judgment {
  claim (result.verdict is not :not_enough_distance) == has_enough_distance(pairs, required)

  // A version that hardly anyone has driven neither wins nor loses, however the groups fall.
  claim if result.verdict is :baseline_better | :candidate_better {
    pairs.sum(pair => pair.baseline.seen.km) >= required.total_km
      and pairs.sum(pair => pair.candidate.seen.km) >= required.total_km
  }

  // Nor does one that was never driven in the same kind of car and climate as the other.
  claim if result.verdict is :baseline_better | :candidate_better {
    any pair in pairs { pair.baseline.seen.km > 0 and pair.candidate.seen.km > 0 }
  }

  comparable = pairs.filter(pair => pair.is_comparable(required))
  prove identical(comparable, matched(pairs, required))
  baseline_first = comparable.map(pair => (pair.baseline, pair.candidate))
  candidate_first = comparable.map(pair => (pair.candidate, pair.baseline))
  baseline = standing(baseline_first)
  candidate = standing(candidate_first)
  if min(baseline.km, candidate.km) < required.total_km {
    return Judgment { verdict: :not_enough_distance, baseline, candidate }
  }

  verdict = lead(candidate_first, :candidate_better)
    else lead(baseline_first, :baseline_better)
    else :no_clear_difference
  Judgment { verdict, baseline, candidate }
}

// These are about the first version of each group's two.
fn standing(groups: [(Side, Side)]) -> Standing {
  seen = groups.map(((own, other)) => (own.seen, other.seen))
  Standing {
    km: groups.sum(((own, _)) => own.seen.km),
    episodes: groups.sum(((own, _)) => own.seen.episodes),
    rate: if groups.is_empty() { none } else { adjusted_rate(seen) },
  }
}

// Returns none unless that version is clearly ahead. It only wins if it would stay ahead with the
// faults that it may not have uploaded yet.
fn lead(groups: [(Side, Side)], win: Verdict) -> Verdict? {
  claim result is none | some(:awaiting_uploads) or result == some(win)

  rival = adjusted_rate(groups.map(((own, other)) => (other.seen, own.seen)))
  seen = adjusted_rate(groups.map(((own, other)) => (own.seen, other.seen)))
  if not seen.is_clearly_below(rival) { return none }

  at_worst = adjusted_rate(groups.map(((own, other)) => (own.at_worst, other.seen)))
  if at_worst.is_clearly_below(rival) { win } else { :awaiting_uploads }
}
