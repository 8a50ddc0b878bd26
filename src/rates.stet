// Estimates episodes per 1,000 km, with 95% intervals.
//
// These make an interval wider than that of independent episodes:
// - A few vehicles have most of a group's episodes (`spread_among`, in samples.stet).
// - A vehicle with repeats did much of its group's driving (`dominance_floor`, there too).
// - The rival's episodes come in clumps, so this version's may too (`group_variance`).
// - The same vehicles are bad month after month (`Spillover`).
//
// The upper limit also allows for one more clump, which is what keeps it above 0 with no episodes.
import json { Json }
import ./mileage { Km }
import ./pairs { Contest }
import ./samples { Effects, Sample }

pub data Rate is Json { estimate: F64, low: F64, high: F64 }

// Returns a version's rate, given its own sample and its rival's in each group.
//
// A group has the same weight for both versions, so neither gains from being driven in easier
// groups. The weights are Mantel and Haenszel's, and the interval is Fay and Feuer's, which is
// still wide when there are few episodes or none.
pub fn adjusted_rate(groups: [Contest<Sample>]) -> Rate {
  require not groups.is_empty() and groups.all(it => it.own.km > 0 and it.rival.km > 0)
  claim if result.estimate.abs() > 0.0 {
    any it in groups { it.own.episodes != 0 }
  }

  total_weight = groups.sum(it => weight(it.own.km, it.rival.km))

  // How much one more episode in each group would add to the rate.
  steps = groups.map(it => weight(it.own.km, it.rival.km) / total_weight * 1000.0 / F64(it.own.km))
  var estimate = 0.0
  for at, group in groups { estimate += steps[at] * F64(group.own.episodes) }

  var variance = 0.0
  for at, group in groups { variance += steps[at] * steps[at] * group_variance(group) }

  // As within a group, the more cautious of the two estimates counts. Neither may narrow the
  // interval.
  by_spread = Spillover.of(groups, steps, estimate, it => it.spread_effects)
  by_dominance = Spillover.of(groups, steps, estimate, it => it.dominance_effects)
  variance += max(0.0, max(by_spread.covariance, by_dominance.covariance))
  next_clump = max(by_spread.next_clump, by_dominance.next_clump)
  Rate {
    estimate,
    low: if estimate == 0.0 { 0.0 } else { gamma_quantile(estimate, variance, -z_95) },
    high: gamma_quantile(estimate + next_clump, variance + next_clump.powi(2), z_95),
  }
}

fn weight(a: Km, b: Km) -> F64 { F64(a) * F64(b) / (F64(a) + F64(b)) }

// The variance of the version's episodes, or what it would be if they came in the group's usual
// clumps, whichever is more.
fn group_variance(group: Contest<Sample>) -> F64 {
  count = F64(group.own.episodes)
  max(group.own.variance, count * min(clump_size(group), count))
}

// How many episodes tend to come together in a group. It's taken from both versions, since a small
// sample that has no bad cars by luck would otherwise look both good and certain.
fn clump_size(group: Contest<Sample>) -> F64 {
  episodes = episodes_of_both(group)
  if episodes == 0.0 { 1.0 } else { (group.own.variance + group.rival.variance) / episodes }
}

fn episodes_of_both(group: Contest<Sample>) -> F64 {
  F64(group.own.episodes) + F64(group.rival.episodes)
}

// What vehicles that are in several groups add to a rate's variance, and the most that one more
// clump would add to the rate, with what tends to follow it in other groups.
data Spillover { covariance: F64, next_clump: F64 }

fn Spillover.of(
  groups: [Contest<Sample>],
  steps: [F64],
  estimate: F64,
  effects: fn(Sample) -> Effects,
) -> Spillover {
  require steps.size == groups.size

  of_own = covariances(groups.map(it => effects(it.own)), steps)
  of_rival = covariances(groups.map(it => effects(it.rival)), steps)
  var next_clump = 0.0, own_covariance = 0.0, pooled_covariance = 0.0
  for at, group in groups {
    step = steps[at]
    count = F64(group.own.episodes)

    // How much of the rate, in other groups, tends to come with an episode in this one. Like the
    // clump's size, it's taken from both versions.
    both = episodes_of_both(group)
    echo = if both == 0.0 { 0.0 } else { (of_own[at] + of_rival[at]) / both }
    rate_elsewhere = estimate - step * count
    own_covariance += step * of_own[at]
    pooled_covariance += step * count * min(echo, rate_elsewhere)
    next_clump = max(next_clump, step * clump_size(group) + max(echo, 0.0))
  }

  // Either could be too small alone. The version's own vehicles may include no bad ones by luck,
  // and pooling them with a sound rival's dilutes those that they do include.
  Spillover { covariance: max(own_covariance, pooled_covariance), next_clump }
}

// For each group, returns the covariance of its episodes with what the other groups add to the
// rate. That's large if the same vehicles have more than their share month after month.
fn covariances(groups: [Effects], steps: [F64]) -> List<F64> {
  require steps.size == groups.size
  claim result.size == groups.size
  claim never panics

  var by_vehicle = List<F64>()
  for at, group in groups {
    invariant every done in 0..at {
      if groups[done] is some(earlier) {
        every it in earlier.value { it.vehicle < by_vehicle.size }
      }
    }

    effects = group else continue
    for effect in effects.value {
      by_vehicle.grow_to(Int(effect.vehicle) + 1, 0.0)
      by_vehicle[effect.vehicle] += steps[at] * effect.episodes
    }
  }

  List.filled_by(groups.size, at => {
    effects = groups[at] else return 0.0
    effects.sum(it => it.episodes * (by_vehicle[it.vehicle] - steps[at] * it.episodes))
  })
}

const z_95 = 1.959964

// Wilson and Hilferty's approximation, for the quantile that is `z` in a standard normal.
fn gamma_quantile(mean: F64, variance: F64, z: F64) -> F64 {
  spread = variance / (9.0 * mean * mean)
  mean * (1.0 - spread + z * spread.sqrt()).powi(3)
}

// With no episodes below the line, a ratio has no estimate and no upper limit.
pub data Ratio { estimate: F64?, low: F64, high: F64? }
pub Ratio is Json { writes_null = true }

pub fn Ratio.of(top: Rate, bottom: Rate) -> Ratio {
  low = lowest_ratio(top, bottom)
  if bottom.estimate == 0.0 { return Ratio { estimate: none, low, high: none } }
  Ratio { estimate: top.estimate / bottom.estimate, low, high: 1.0 / lowest_ratio(bottom, top) }
}

pub fn Rate.is_clearly_below(self, other: Rate) -> Bool {
  claim if result { other.estimate.abs() > 0.0 }

  lowest_ratio(other, self) > 1.0
}

// Donner and Zou's limit, which is found from the two rates' own intervals (MOVER).
fn lowest_ratio(top: Rate, bottom: Rate) -> F64 {
  if top.estimate == 0.0 { return 0.0 }
  product = top.estimate * bottom.estimate
  top_term = top.low * (2.0 * top.estimate - top.low)
  bottom_term = bottom.high * (2.0 * bottom.estimate - bottom.high)
  top_term / (product + (product * product - top_term * bottom_term).sqrt())
}
