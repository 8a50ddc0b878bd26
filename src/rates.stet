// Estimates episodes per 1,000 km, with 95% intervals.
import json { Json }
import ./mileage { Km }

// What one vehicle did on one version.
pub data Exposure { km: Km, episodes: Int }

// What the vehicles of one group did on one version. `variance` is that of `episodes`.
pub data Sample { km: Km, episodes: Int, variance: F64 } where km >= 0

// Fifty episodes in one car say less about a version than one in each of fifty cars. So the
// variance comes from how much the vehicles differ (the HC2 sandwich estimate). It's kept between
// that of independent episodes, and that of episodes which all had one cause.
pub fn Sample.of(vehicles: [Exposure]) -> Sample {
  claim result.km == vehicles.sum(it => it.km)
  claim result.episodes == vehicles.sum(it => it.episodes)

  km = vehicles.sum(it => it.km)
  episodes = vehicles.sum(it => it.episodes)
  count = F64(episodes)

  // One vehicle can't show how much vehicles differ.
  if vehicles.any(it => it.km == km) { return Sample { km, episodes, variance: count * count } }

  spread = vehicles.sum(vehicle => {
    share = F64(vehicle.km) / F64(km)
    (F64(vehicle.episodes) - share * count).powi(2) / (1.0 - share)
  })

  Sample { km, episodes, variance: spread.clamp(count, count * count) }
}

pub data Rate is Json { estimate: F64, low: F64, high: F64 }

// Returns the first version's rate, given its sample and the other version's in each group.
//
// A group has the same weight for both versions, so neither gains from being driven in easier
// groups. The weights are Mantel and Haenszel's, and the interval is Fay and Feuer's, which is
// still wide when there are few episodes or none.
pub fn adjusted_rate(groups: [(Sample, Sample)]) -> Rate {
  require not groups.is_empty() and groups.all(((own, other)) => own.km > 0 and other.km > 0)
  claim if result.estimate.abs() > 0.0 {
    any (own, _) in groups { own.episodes != 0 }
  }

  total_weight = groups.sum(((own, other)) => weight(own.km, other.km))
  var estimate = 0.0, variance = 0.0, largest_step = 0.0
  for (own, other) in groups {
    // How much one more episode in this group would add to the rate.
    step = weight(own.km, other.km) / total_weight * 1000.0 / F64(own.km)
    count = F64(own.episodes)
    clump = clump_size(own, other)
    estimate += step * count
    variance += step * step * max(own.variance, count * min(clump, count))
    largest_step = max(largest_step, step * clump)
  }

  Rate {
    estimate,
    low: if estimate == 0.0 { 0.0 } else { gamma_quantile(estimate, variance, -z_95) },
    high: gamma_quantile(estimate + largest_step, variance + largest_step.powi(2), z_95),
  }
}

fn weight(a: Km, b: Km) -> F64 { F64(a) * F64(b) / (F64(a) + F64(b)) }

// How many episodes tend to come together in a group. It's taken from both versions, since a small
// sample that has no bad cars by luck would otherwise look both good and certain.
fn clump_size(a: Sample, b: Sample) -> F64 {
  episodes = a.episodes + b.episodes
  if episodes == 0 { 1.0 } else { (a.variance + b.variance) / F64(episodes) }
}

const z_95 = 1.959964

// Wilson and Hilferty's approximation, for the quantile that is `z` in a standard normal.
fn gamma_quantile(mean: F64, variance: F64, z: F64) -> F64 {
  spread = variance / (9.0 * mean * mean)
  mean * (1.0 - spread + z * spread.sqrt()).powi(3)
}

// With no episodes below the line, a ratio has no estimate and no upper limit.
pub data Ratio { estimate: F64?, low: F64, high: F64? }
pub Ratio is Json { writes_null = true }

pub fn Ratio.of(top: Rate, bottom: Rate) -> Ratio {
  low = lowest_ratio(top, bottom)
  if bottom.estimate == 0.0 { return Ratio { estimate: none, low, high: none } }
  Ratio { estimate: top.estimate / bottom.estimate, low, high: 1.0 / lowest_ratio(bottom, top) }
}

pub fn Rate.is_clearly_below(self, other: Rate) -> Bool {
  claim if result { other.estimate.abs() > 0.0 }

  lowest_ratio(other, self) > 1.0
}

// Donner and Zou's limit, which is found from the two rates' own intervals (MOVER).
fn lowest_ratio(top: Rate, bottom: Rate) -> F64 {
  if top.estimate == 0.0 { return 0.0 }
  product = top.estimate * bottom.estimate
  top_term = top.low * (2.0 * top.estimate - top.low)
  bottom_term = bottom.high * (2.0 * bottom.estimate - bottom.high)
  top_term / (product + (product * product - top_term * bottom_term).sqrt())
}
