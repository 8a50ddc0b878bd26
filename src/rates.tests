import random
import ./samples { Exposure }

// Each vehicle drives 1,000 km, and the episodes are spread over them evenly.
fn even(vehicles: Int, episodes: Int) -> Sample {
  Sample.of(List.filled_by(vehicles, i => {
    Exposure { km: 1000, episodes: (episodes + i) / vehicles }
  }))
}

fn rate_of(sample: Sample) -> Rate { adjusted_rate([Contest { own: sample, rival: sample }]) }

fn is_near(value: F64, expected: F64) -> Bool { (value / expected - 1.0).abs() < 0.01 }

test "one group's interval is within 1% of the exact Poisson limits in the tables" {
  (episodes, low, high) = each((5, 1.623, 11.668), (10, 4.795, 18.39), (100, 81.364, 121.627))
  rate = rate_of(even(100, episodes))
  expect is_near(rate.estimate * 100.0, F64(episodes))
  expect is_near(rate.low * 100.0, low) and is_near(rate.high * 100.0, high)
}

test "no episodes in a short distance still allows a high rate" {
  rate = rate_of(even(2, 0))
  expect rate.estimate == 0.0 and rate.low == 0.0 and is_near(rate.high, 3.689 / 2.0)
}

test "one bad car is weaker evidence than many" {
  lemon = Sample.of(List.filled_by(50, i => {
    Exposure { km: 1000, episodes: if i == 0 { 50 } else { 0 } }
  }))

  expect rate_of(even(50, 5)).is_clearly_below(rate_of(even(50, 50)))
  expect not rate_of(even(50, 5)).is_clearly_below(rate_of(lemon))
}

// Doll and Hill's coronary deaths among smokers and others, by age. Textbooks give a
// Mantel-Haenszel ratio of 1.42, from 1.15 to 1.76, where the crude ratio is 1.72.
test "the ratio agrees with a published analysis" {
  groups = [
    (32, 52_407, 2, 18_790),
    (104, 43_248, 12, 10_673),
    (206, 28_612, 28, 5710),
    (186, 12_663, 28, 2585),
    (102, 5317, 31, 1462),
  ].map(((a, a_time, b, b_time)) => Contest {
    own: Sample { km: Km(a_time), episodes: a, variance: F64(a) },
    rival: Sample { km: Km(b_time), episodes: b, variance: F64(b) },
  })

  ratio = Ratio.of(adjusted_rate(groups), adjusted_rate(groups.map(it => it.for_rival())))
  expect ratio.estimate is some(estimate) and is_near(estimate, 1.4247)
  expect is_near(ratio.low, 1.155) and ratio.high is some(high) and is_near(high, 1.758)
}

test "a ratio is defined as far as it can be when a side has no episodes" {
  (none_yet, many) = (rate_of(even(50, 0)), rate_of(even(50, 20)))
  expect Ratio.of(none_yet, none_yet) == Ratio { estimate: none, low: 0.0, high: none }
  expect Ratio.of(many, none_yet).low > 1.0
  expect Ratio.of(none_yet, many).high is some(high) and high < 1.0
}

fn poisson(edit rng: random.Rng, mean: F64) -> Int {
  var left = mean, count = -1
  while left > 0.0 {
    left += (1.0 - rng.float()).ln()
    count += 1
  }

  count
}

// One car in ten has `lemon_factor` times the usual rate.
fn drive(edit rng: random.Rng, vehicles: Int, rate: F64, lemon_factor: F64) -> Sample {
  var fleet = List<Exposure>()
  for _ in 0..vehicles {
    km = 100 + rng.below(3000)
    own_rate = if rng.below(10) == 0 { rate * lemon_factor } else { rate }
    fleet.push(Exposure { km: Km(km), episodes: poisson(edit rng, own_rate * F64(km) / 1000.0) })
  }

  Sample.of(fleet)
}

test "two equal versions, in opposite mixes of groups, differ in under 5% of fleets" {
  (rate, lemon_factor) = (each(0.02, 0.5), each(1.0, 10.0))
  var rng = random.new(1), false_calls = 0
  for _ in 0..1000 {
    easy = Contest {
      own: drive(edit rng, 100, rate, lemon_factor),
      rival: drive(edit rng, 25, rate, lemon_factor),
    }

    harsh = Contest {
      own: drive(edit rng, 25, 3.0 * rate, lemon_factor),
      rival: drive(edit rng, 100, 3.0 * rate, lemon_factor),
    }

    a = adjusted_rate([easy, harsh])
    b = adjusted_rate([easy.for_rival(), harsh.for_rival()])
    if a.is_clearly_below(b) or b.is_clearly_below(a) { false_calls += 1 }
  }

  expect false_calls < 50
}

// In each month, each of the cars drives this far.
fn by_month(months: Int, cars: Int, km: Km, episodes: fn(Int, Int) -> Int) -> List<Sample> {
  List.filled_by(months, month => {
    Sample.of(List.filled_by(cars, car => Exposure {
      km,
      episodes: episodes(month, car),
      vehicle: u32(car),
    }))
  })
}

fn rate_against(own: [Sample], rival: [Sample]) -> Rate {
  adjusted_rate(List.filled_by(own.size, at => Contest { own: own[at], rival: rival[at] }))
}

test "bad cars widen both versions' intervals as much over twelve months as in one" {
  (cars, lemons) = each((100, 1), (100, 5), (1, 1))
  rates = [1, 12].map(months => {
    km = Km(12_000 / months)
    bad = by_month(months, cars, km, (_, car) => if car < lemons { 24 / months } else { 0 })
    good = by_month(months, 100, km, (_, _) => 0)
    (rate_against(bad, good), rate_against(good, bad))
  })

  expect is_near(rates[1].0.low, rates[0].0.low) and is_near(rates[1].0.high, rates[0].0.high)
  expect is_near(rates[1].1.high, rates[0].1.high)
}

test "cars that each have one episode are as independent over ten months as in one" {
  months = by_month(10, 100, 100, (month, car) => if car / 10 == month { 1 } else { 0 })
  (rate, at_once) = (rate_against(months, months), rate_of(even(100, 100)))
  expect is_near(rate.low, at_once.low) and is_near(rate.high, at_once.high)
}

// Cars join as the months pass, and the rate falls. One in ten is a lemon all year.
fn drive_year(edit rng: random.Rng, cars: Int, rate: F64, lemon_factor: F64) -> List<Sample> {
  rates = List.filled_by(cars, _ => if rng.below(10) == 0 { rate * lemon_factor } else { rate })
  List.filled_by(12, month => {
    Sample.of(List.filled_by(cars * (month + 5) / 16, car => {
      km = 100 + rng.below(3000)
      episodes = poisson(edit rng, rates[car] * F64(km) / 1000.0 / F64(1 + month / 3))
      Exposure { km: Km(km), episodes, vehicle: u32(car) }
    }))
  })
}

test "two equal versions, whose bad cars stay bad all year, differ in under 5% of fleets" {
  set_time_limit(120s)
  (rate, lemon_factor) = (each(0.02, 0.5), each(1.0, 10.0))
  var rng = random.new(1), false_calls = 0
  for _ in 0..1000 {
    many = drive_year(edit rng, 100, rate, lemon_factor)
    few = drive_year(edit rng, 25, rate, lemon_factor)
    (a, b) = (rate_against(many, few), rate_against(few, many))
    if a.is_clearly_below(b) or b.is_clearly_below(a) { false_calls += 1 }
  }

  expect false_calls < 50
}

// What one car does in a month.
type MonthKm = Int where 0 <= it <= 100_000
type Repeats = Int where 1 <= it <= 60
type BadCars = List<(MonthKm, Repeats)> where 1 <= it.size <= 3
type SoundCars = List<MonthKm> where it.size <= 5
type Months = Int where 1 <= it <= 12

fn over_months(months: Int, cars: [(Int, Int)]) -> List<Sample> {
  List.filled(months, Sample.of(List.filled_by(cars.size, at => {
    Exposure { km: Km(cars[at].0), episodes: cars[at].1, vehicle: u32(at) }
  })))
}

// One bad car may pass for two independent episodes, two for five, and three for ten.
test "however far they drove, a few cars' episodes are no stronger evidence than a few episodes" (
  bad: BadCars,
  sound: SoundCars,
  months: Months,
) {
  cars = bad.map(((km, episodes)) => (1 + km, Int(episodes))) + sound.map(km => (Int(km), 0))
  rate = rate_against(over_months(months, cars), over_months(months, List.filled(100, (1000, 0))))
  few = rate_of(even(100, bad.size * bad.size + 1))
  expect rate.low / rate.estimate <= few.low / few.estimate
  expect rate.high / rate.estimate >= few.high / few.estimate
}

test "episodes that are spread over ten cars or more count as independent" {
  (cars, each_has, months) = (each(10, 11, 200), each(1, 2, 50), each(1, 12))
  spread = over_months(months, List.filled(cars, (1000, each_has)))
  (rate, episodes) = (rate_against(spread, spread), cars * each_has * months)
  independent = rate_of(even(episodes, episodes))
  expect is_near(rate.low / rate.estimate, independent.low)
  expect is_near(rate.high / rate.estimate, independent.high)
}

// Up to six cars drive each month, often very unevenly. Each has at most one episode in all.
fn with_single_episodes(edit rng: random.Rng, months: Int) -> List<Sample> {
  faulty_in = List.filled_by(1 + rng.below(6), _ => rng.below(months + 1))
  List.filled_by(months, month => Sample.of(List.filled_by(faulty_in.size, car => Exposure {
    km: Km(10.pow(rng.below(5))),
    episodes: if faulty_in[car] == month { 1 } else { 0 },
    vehicle: u32(car),
  })))
}

// The sums come from the formula with no floor for the cars that drove most.
test "dominant cars widen no interval where no car has more than one episode" {
  var rng = random.new(1)
  rates = List.filled_by(1000, _ => {
    months = 1 + rng.below(4)
    rate_against(with_single_episodes(edit rng, months), with_single_episodes(edit rng, months))
  })

  expect rates.sum(it => it.low).to_fixed(6) == "257.431607"
  expect rates.sum(it => it.high).to_fixed(6) == "96317.959674"
}

test "twenty cars that take turns to have a month's only episode count as independent" {
  months = by_month(40, 20, 1000, (month, car) => if month % 20 == car { 1 } else { 0 })
  (rate, independent) = (rate_against(months, months), rate_of(even(800, 40)))
  expect is_near(rate.low, independent.low) and is_near(rate.high, independent.high)
}
