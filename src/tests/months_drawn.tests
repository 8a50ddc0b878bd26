// Draws small fleets with gaps and wrong readings, and checks their months against a slow model.
import random
import /src/events { Event, Kind }
import /src/history { History }
import /src/ledger { Ledger }
import /src/matching { judge_by_month }
import /src/mileage { Km }
import /src/months { Month, Period, all_time }
import /src/names { Version }
import /src/pairs { Pair }
import /src/state { ModelAndClimate }
import /src/verdict { Figures, Required, Side, Verdict, judge }
import ./helpers/logs { assigned, episodes_on, event }
import ./models/slow_joining { january, side_in, wins_again }

const required = Required { group_km: 600, total_km: 1000, max_vehicle_km: 500 }

// Every car is on "b" by June, which has fewer faults until then, and more afterward.
fn drawn_ledger(edit rng: random.Rng) -> Ledger {
  var on_a = rng.below(3) > 0, seq = 1, hour = rng.below(500), km: Km = 5000
  var log: List<Event> = [event(1, hour, :install(if on_a { "a" } else { "b" }), km)]
  while hour < 6000 {
    is_after_gap = rng.below(40) == 0
    seq += if is_after_gap { 2 } else { 1 }
    hour += rng.below(if is_after_gap { 2500 } else { 300 })
    km += Km(if rng.below(40) == 0 { -1 } else { rng.below(200) })
    var kind = Kind.odometer
    if is_after_gap or rng.below(15) == 0 or (on_a and hour > 3500) {
      (kind, on_a) = (:install("b"), false)
    } else if rng.below(100) < (if on_a { 50 } else if hour > 4000 { 70 } else { 3 }) {
      kind = :fault("P1")
    }

    log.push(event(seq, hour, kind, km))
  }

  Ledger.of(log)
}

fn drawn_fleets(seed: u64) -> List<List<Ledger>> {
  var rng = random.new(seed)
  List.filled_by(10, _ => List.filled_by(16, _ => drawn_ledger(edit rng)))
}

fn history_of(car: Ledger, version: Version) -> History {
  History.of(version, car, car.episodes.counts())
}

test "a car's months add up to its totals, and each is what that month's period gives" (seed: u64) {
  for car in drawn_fleets(seed)[0] {
    for version in [Version("a"), "b"] {
      history = history_of(car, version)
      monthly = history.by_month(all_time, 0)
      expect monthly.sum(it => it.1.km) == assigned(car, version)
      expect (monthly.sum(it => it.1.rated + it.1.unrated), monthly.sum(it => it.1.rated))
        == episodes_on(car, version)
      for (month, figures) in monthly {
        expect history.figures_in(Period.just(month)) == Figures { ..figures, vehicle: none }
      }
    }
  }
}

// Returns the verdict, having checked it against the model.
fn checked_verdict(fleet: [Ledger], baseline: Version, candidate: Version) -> Verdict {
  (on_baseline, on_candidate) =
    (fleet.map(car => history_of(car, baseline)), fleet.map(car => history_of(car, candidate)))
  pairs = List.filled_by(12, i => {
    month = Period.just(january + i)
    Pair { baseline: side_in(month, on_baseline), candidate: side_in(month, on_candidate) }
  })

  var expected = judge(pairs, required)
  if (expected.verdict is :candidate_better and not wins_again(on_candidate, on_baseline, required))
      or (expected.verdict is :baseline_better
        and not wins_again(on_baseline, on_candidate, required)) {
    expected.verdict = :unmatched_faults
  }

  model_and_climate = ModelAndClimate { model: "hatch", climate: "mild" }
  expect judge_by_month(pairs.map(pair => (model_and_climate, pair)), required) == expected
  expected.verdict
}

test "a matched winner keeps its win just when the slow model says so" (seed: u64) {
  set_time_limit(120s)
  for fleet in drawn_fleets(seed) {
    swapped = checked_verdict(fleet, "b", "a")
    expect (checked_verdict(fleet, "a", "b") is :candidate_better) == (swapped is :baseline_better)
  }
}

// A car that stays on one version. In each 30 days it stands still or drives 500 to 1,500 km, and
// has a fault with the chance that `percent` gives for that time.
fn steady_car(edit rng: random.Rng, version: Version, percent: [Int]) -> Ledger {
  var log: List<Event> = [event(1, 0, :install(version), km: 0)], km: Km = 0
  for at, chance in percent {
    end = 720 * (at + 1)
    if rng.below(100) < chance { log.push(event(log.size + 1, end - 1, :fault("P1"))) }
    if rng.below(4) > 0 { km += Km(500 + rng.below(1000)) }
    log.push(event(log.size + 1, end, :odometer, km))
  }

  Ledger.of(log)
}

// After two months, one car is left on "a", with about a tenth of the distance on "b".
fn fleets_with_slow_updater(seed: u64) -> List<List<Ledger>> {
  var rng = random.new(seed)
  List.filled_by(10, _ => {
    on_b = [0, 0] + List.filled(6, rng.below(100))
    List.filled_by(18, _ => steady_car(edit rng, "a", [80, 80]))
      + List.filled_by(18, _ => steady_car(edit rng, "b", on_b))
      + [steady_car(edit rng, "a", List.filled(8, 50))]
  })
}

test "it also agrees where a slow updater makes some months thin" (seed: u64) {
  set_time_limit(120s)
  for fleet in fleets_with_slow_updater(seed) {
    swapped = checked_verdict(fleet, "b", "a")
    expect (checked_verdict(fleet, "a", "b") is :candidate_better) == (swapped is :baseline_better)
  }
}

test "the drawn fleets both keep wins and lose them" {
  has_slow_updater = each(false, true)
  verdicts = List
    .filled_by(10, seed => if has_slow_updater {
      fleets_with_slow_updater(u64(seed))
    } else {
      drawn_fleets(u64(seed))
    })
    .flat_map(fleets => fleets.map(it => checked_verdict(it, "a", "b")))
  expect verdicts.count(it => it is :candidate_better) >= 10
  expect verdicts.count(it => it is :unmatched_faults) >= 10
}
