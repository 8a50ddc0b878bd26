// Estimates episodes per 1,000 km, with 95% intervals.
import json { Json }
import ./mileage { Km }
import ./pairs { Contest }

// Where a vehicle can be in several groups, it has the same number in each. Numbers count from 0.
pub type VehicleNumber = u32

// What one vehicle did on one version. One with no number is in no other group.
pub data Exposure { km: Km, episodes: Int, vehicle: VehicleNumber? = none }

// How many more episodes a numbered vehicle had than its distance accounts for.
pub data Residual { vehicle: VehicleNumber, excess: F64 }

pub type Residuals = Frozen<List<Residual>>?

// What the vehicles of one group did on one version. `variance` is that of `episodes`.
pub data Sample {
  km: Km,
  episodes: Int,
  variance: F64,
  residuals: Residuals = none,
  of_dominant: Residuals = none,  // as if their distance accounted for none of their episodes
} where km >= 0

// Fifty episodes in one car say less about a version than one in each of fifty cars. So the
// variance comes from how much the vehicles differ (the HC2 sandwich estimate). It's kept between
// that of independent episodes, and that of episodes which all had one cause.
//
// A vehicle that did much of the driving sets the rate that it's measured against, so it hardly
// seems to differ, however bad it is. Such dominant vehicles give the variance a floor, in which
// each one's episodes had one cause.
pub fn Sample.of(vehicles: [Exposure]) -> Sample {
  claim result.km == vehicles.sum(it => it.km)
  claim result.episodes == vehicles.sum(it => it.episodes)

  km = vehicles.sum(it => it.km)
  episodes = vehicles.sum(it => it.episodes)
  count = F64(episodes)

  dominant = vehicles.filter(it => it.dominance(km) > 0.0)
  of_dominant = residuals_of(dominant, it => F64(it.episodes) * it.dominance(km).sqrt())

  // One vehicle can't show how much vehicles differ.
  if vehicles.any(it => it.km == km) {
    residuals = residuals_of(vehicles, it => F64(it.episodes))
    return Sample { km, episodes, variance: count * count, residuals, of_dominant }
  }

  spread = vehicles.sum(it => it.excess(km, count).powi(2) / it.others_share(km))
  variance = spread.clamp(count, count * count)
  kept = if spread > variance { variance / spread } else { 1.0 }
  residuals =
    residuals_of(vehicles, it => it.excess(km, count) * (kept / it.others_share(km)).sqrt())
  floor = count + dominant.sum(it => it.dominance(km) * F64(it.episodes) * F64(it.episodes - 1))
  Sample { km, episodes, variance: max(variance, floor), residuals, of_dominant }
}

// This rises from 0 at a tenth of the group's distance to 1 at a quarter. So ten vehicles can show
// that episodes are independent, and four can't.
fn Exposure.dominance(self, group_km: Km) -> F64 {
  if @km * 10 <= group_km { return 0.0 }
  min((F64(@km) / F64(group_km) - 0.1) / 0.15, 1.0)
}

fn Exposure.excess(self, group_km: Km, group_episodes: F64) -> F64 {
  F64(@episodes) - F64(@km) / F64(group_km) * group_episodes
}

fn Exposure.others_share(self, group_km: Km) -> F64 { 1.0 - F64(@km) / F64(group_km) }

// Returns none if no vehicle has a number.
fn residuals_of(vehicles: [Exposure], excess: fn(Exposure) -> F64) -> Residuals {
  residuals =
    vehicles.filter_map(it => it.vehicle.map(vehicle => Residual { vehicle, excess: excess(it) }))
  if residuals.is_empty() { none } else { Frozen.of(residuals) }
}

pub data Rate is Json { estimate: F64, low: F64, high: F64 }

// Returns a version's rate, given its own sample and its rival's in each group.
//
// A group has the same weight for both versions, so neither gains from being driven in easier
// groups. The weights are Mantel and Haenszel's, and the interval is Fay and Feuer's, which is
// still wide when there are few episodes or none.
pub fn adjusted_rate(groups: [Contest<Sample>]) -> Rate {
  require not groups.is_empty() and groups.all(it => it.own.km > 0 and it.rival.km > 0)
  claim if result.estimate.abs() > 0.0 {
    any it in groups { it.own.episodes != 0 }
  }

  total_weight = groups.sum(it => weight(it.own.km, it.rival.km))

  // How much one more episode in each group would add to the rate.
  steps = groups.map(it => weight(it.own.km, it.rival.km) / total_weight * 1000.0 / F64(it.own.km))
  var estimate = 0.0
  for at, group in groups { estimate += steps[at] * F64(group.own.episodes) }

  var variance = 0.0
  for at, group in groups {
    Contest { own, rival } = group
    count = F64(own.episodes)
    variance += steps[at] * steps[at]
      * max(own.variance, count * min(clump_size(own, rival), count))
  }

  // Vehicles that are in several groups may widen the interval, but never narrow it.
  by_all = Spillover.of(groups, steps, estimate, it => it.residuals)
  by_dominant = Spillover.of(groups, steps, estimate, it => it.of_dominant)
  variance += max(0.0, max(by_all.covariance, by_dominant.covariance))
  largest_step = max(by_all.largest_step, by_dominant.largest_step)
  Rate {
    estimate,
    low: if estimate == 0.0 { 0.0 } else { gamma_quantile(estimate, variance, -z_95) },
    high: gamma_quantile(estimate + largest_step, variance + largest_step.powi(2), z_95),
  }
}

// What vehicles that are in several groups add to a rate's variance, and the most that one more
// clump would add to the rate, with what tends to follow it in other groups.
data Spillover { covariance: F64, largest_step: F64 }

fn Spillover.of(
  groups: [Contest<Sample>],
  steps: [F64],
  estimate: F64,
  residuals: fn(Sample) -> Residuals,
) -> Spillover {
  require steps.size == groups.size

  own_shared = covariances(groups.map(it => residuals(it.own)), steps)
  other_shared = covariances(groups.map(it => residuals(it.rival)), steps)
  var largest_step = 0.0, seen_covariance = 0.0, likely_covariance = 0.0
  for at, group in groups {
    Contest { own, rival } = group
    step = steps[at]
    count = F64(own.episodes)

    // How much of the rate, in other groups, tends to come with an episode in this one. Like the
    // clump's size, it's taken from both versions.
    both = count + F64(rival.episodes)
    echo = if both == 0.0 { 0.0 } else { (own_shared[at] + other_shared[at]) / both }
    seen_covariance += step * own_shared[at]
    likely_covariance += step * count * min(echo, estimate - step * count)
    largest_step = max(largest_step, step * clump_size(own, rival) + max(echo, 0.0))
  }

  Spillover { covariance: max(seen_covariance, likely_covariance), largest_step }
}

// For each group, returns the covariance of its episodes with what the other groups add to the
// rate. That's large if the same vehicles have more than their share month after month.
fn covariances(groups: [Residuals], steps: [F64]) -> List<F64> {
  require steps.size == groups.size
  claim result.size == groups.size
  claim never panics

  var by_vehicle = List<F64>()
  for at, group in groups {
    invariant every done in 0..at {
      if groups[done] is some(earlier) {
        every it in earlier.value { it.vehicle < by_vehicle.size }
      }
    }

    residuals = group else continue
    for residual in residuals.value {
      by_vehicle.grow_to(Int(residual.vehicle) + 1, 0.0)
      by_vehicle[residual.vehicle] += steps[at] * residual.excess
    }
  }

  List.filled_by(groups.size, at => {
    residuals = groups[at] else return 0.0
    residuals.sum(it => it.excess * (by_vehicle[it.vehicle] - steps[at] * it.excess))
  })
}

fn weight(a: Km, b: Km) -> F64 { F64(a) * F64(b) / (F64(a) + F64(b)) }

// How many episodes tend to come together in a group. It's taken from both versions, since a small
// sample that has no bad cars by luck would otherwise look both good and certain.
fn clump_size(a: Sample, b: Sample) -> F64 {
  episodes = F64(a.episodes) + F64(b.episodes)
  if episodes == 0.0 { 1.0 } else { (a.variance + b.variance) / episodes }
}

const z_95 = 1.959964

// Wilson and Hilferty's approximation, for the quantile that is `z` in a standard normal.
fn gamma_quantile(mean: F64, variance: F64, z: F64) -> F64 {
  spread = variance / (9.0 * mean * mean)
  mean * (1.0 - spread + z * spread.sqrt()).powi(3)
}

// With no episodes below the line, a ratio has no estimate and no upper limit.
pub data Ratio { estimate: F64?, low: F64, high: F64? }
pub Ratio is Json { writes_null = true }

pub fn Ratio.of(top: Rate, bottom: Rate) -> Ratio {
  low = lowest_ratio(top, bottom)
  if bottom.estimate == 0.0 { return Ratio { estimate: none, low, high: none } }
  Ratio { estimate: top.estimate / bottom.estimate, low, high: 1.0 / lowest_ratio(bottom, top) }
}

pub fn Rate.is_clearly_below(self, other: Rate) -> Bool {
  claim if result { other.estimate.abs() > 0.0 }

  lowest_ratio(other, self) > 1.0
}

// Donner and Zou's limit, which is found from the two rates' own intervals (MOVER).
fn lowest_ratio(top: Rate, bottom: Rate) -> F64 {
  if top.estimate == 0.0 { return 0.0 }
  product = top.estimate * bottom.estimate
  top_term = top.low * (2.0 * top.estimate - top.low)
  bottom_term = bottom.high * (2.0 * bottom.estimate - bottom.high)
  top_term / (product + (product * product - top_term * bottom_term).sqrt())
}
