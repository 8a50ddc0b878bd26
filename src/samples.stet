// Sums up what one group's vehicles did on one version, and estimates the variance of their count
// of episodes. That's the larger of two estimates, `spread_among` and `dominance_floor`.
import ./mileage { Km }

// Where a vehicle can be in several groups, it has the same number in each. Numbers count from 0.
pub type VehicleNumber = u32

// One vehicle's distance, and the episodes that a sample counts for it. One with no number is in no
// other group.
pub data Exposure { km: Km, episodes: Int, vehicle: VehicleNumber? = none }

// How many episodes an estimate puts down to the vehicle itself, and not to its version. That's
// negative for a vehicle that did better than expected.
pub data Effect { vehicle: VehicleNumber, episodes: F64 }

// These let a rate follow a vehicle from group to group, so they're none if no vehicle has a
// number.
pub type Effects = Frozen<List<Effect>>?

pub data Sample {
  km: Km,
  episodes: Int,
  variance: F64,
  spread_effects: Effects = none,
  dominance_effects: Effects = none,
} where km >= 0

pub fn Sample.of(vehicles: [Exposure]) -> Sample {
  claim result.km == vehicles.sum(it => it.km)
  claim result.episodes == vehicles.sum(it => it.episodes)

  km = vehicles.sum(it => it.km)
  episodes = vehicles.sum(it => it.episodes)
  spread = spread_among(vehicles, km, F64(episodes))
  floor = dominance_floor(vehicles, km, F64(episodes))
  Sample {
    km,
    episodes,
    variance: max(spread.variance, floor.variance),
    spread_effects: spread.effects,
    dominance_effects: floor.effects,
  }
}

data Estimate { variance: F64, effects: Effects }

// Fifty episodes in one car say less about a version than one in each of fifty cars. So this
// estimate comes from how much the vehicles differ (the HC2 sandwich estimate). It's kept between
// the variance of independent episodes, and that of episodes which all had one cause.
fn spread_among(vehicles: [Exposure], km: Km, count: F64) -> Estimate {
  // One vehicle can't show how much vehicles differ, so suppose the worst.
  if vehicles.any(it => it.km == km) {
    return Estimate {
      variance: count * count,
      effects: effects_of(vehicles, it => F64(it.episodes)),
    }
  }

  measured = vehicles.sum(it => it.excess(km, count).powi(2) / it.others_share(km))
  variance = measured.clamp(count, count * count)

  // The effects' squares add up to what was measured. If that was cut, they shrink with it, or the
  // covariance between groups would bring back what was cut.
  shrinkage = if measured > variance { variance / measured } else { 1.0 }
  effects =
    effects_of(vehicles, it => it.excess(km, count) * (shrinkage / it.others_share(km)).sqrt())
  Estimate { variance, effects }
}

// A vehicle that did much of the driving sets the rate that it's measured against, so it hardly
// seems to differ, however bad it is. In this estimate such a vehicle's episodes had one cause, as
// far as it's dominant, and all the others are independent.
fn dominance_floor(vehicles: [Exposure], km: Km, count: F64) -> Estimate {
  dominant = vehicles.filter(it => it.dominance(km) > 0.0)
  from_repeats = dominant.sum(it => it.dominance(km) * F64(it.episodes) * F64(it.episodes - 1))
  Estimate {
    variance: count + from_repeats,
    effects: effects_of(dominant, it => F64(it.episodes) * it.dominance(km).sqrt()),
  }
}

// Ten vehicles that drove alike can show that episodes are independent, and four can't.
const enough_vehicles = 10
const too_few_vehicles = 4

// This rises with the vehicle's share of the distance, from 0 if it's one of enough vehicles to 1
// if it's one of too few.
fn Exposure.dominance(self, group_km: Km) -> F64 {
  if @km * enough_vehicles <= group_km { return 0.0 }
  (begins_at, full_at) = (1.0 / F64(enough_vehicles), 1.0 / F64(too_few_vehicles))
  min((@share(group_km) - begins_at) / (full_at - begins_at), 1.0)
}

fn Exposure.share(self, group_km: Km) -> F64 { F64(@km) / F64(group_km) }

fn Exposure.others_share(self, group_km: Km) -> F64 { 1.0 - @share(group_km) }

// How many more episodes it had than its distance accounts for.
fn Exposure.excess(self, group_km: Km, group_episodes: F64) -> F64 {
  F64(@episodes) - @share(group_km) * group_episodes
}

fn effects_of(vehicles: [Exposure], episodes: fn(Exposure) -> F64) -> Effects {
  effects =
    vehicles.filter_map(it => it.vehicle.map(vehicle => Effect { vehicle, episodes: episodes(it) }))
  if effects.is_empty() { none } else { Frozen.of(effects) }
}
