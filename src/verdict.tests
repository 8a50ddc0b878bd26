import ./tests/helpers/plain_groups { many_cars }

// Twenty vehicles stand for a whole fleet here, so each may count for any distance.
const usual = Required { group_km: 1000, total_km: 50_000, max_vehicle_km: 1_000_000_000_000 }

fn side(km: Km, episodes: Int, possibly_missing: Int = 0, unrated: Int = 0) -> Side {
  Side.of(many_cars(km, episodes, possibly_missing, unrated))
}

fn group(baseline: Side, candidate: Side) -> Pair<Side> { Pair { baseline, candidate } }

fn verdict_of(groups: [Pair<Side>], required: Required = usual) -> Verdict {
  judge(groups, required).verdict
}

fn well_known() -> Side { side(900_000, 900) }

test "a flawless version wins only once it has enough distance" {
  expect verdict_of([]) == :not_enough_distance
  expect verdict_of([group(well_known(), side(49_999.9, 0))]) == :not_enough_distance
  expect verdict_of([group(well_known(), side(50_000, 0))]) == :candidate_better
  expect verdict_of([group(side(50_000, 0), well_known())]) == :baseline_better
}

test "distance counts only in a group where both versions have enough" {
  shared = group(well_known(), side(40_000, 0))
  expect verdict_of([shared, group(side(999.9, 1), side(500_000, 0))]) == :not_enough_distance
  expect verdict_of([shared, group(side(1000, 1), side(500_000, 0))]) == :candidate_better
}

test "the limit on a vehicle applies to each version's total, and not to a group's threshold" {
  required = Required { group_km: 1000, total_km: 1600, max_vehicle_km: 40 }
  groups = [group(side(1000, 50), side(1000, 0)), group(side(9000, 450), side(2000, 0))]
  expect verdict_of(groups, required) == :candidate_better
  expect verdict_of(groups, Required { ..required, total_km: 1600.1 }) == :not_enough_distance
}

test "that limit is on a vehicle's sum over its comparable groups" {
  cars = List.filled_by(3, i => Figures {
    km: 1000,
    rated: 0,
    unrated: 0,
    possibly_missing: 0,
    vehicle: u32(i),
  })

  month = Pair { baseline: Side.of(cars), candidate: Side.of(cars[..2]) }
  alone = Pair { baseline: Side.of([]), candidate: Side.of(cars) }
  judgment = judge([month, alone, month], Required { ..usual, max_vehicle_km: 1500 })
  expect judgment.baseline.counted_km == 4500 and judgment.candidate.counted_km == 3000
}

test "a difference that could be chance isn't called" {
  expect verdict_of([group(well_known(), side(50_000, 42))]) == :no_clear_difference
}

test "a worse version loses, though easy cars got it first and its crude rate is lower" {
  mild = group(side(200_000, 20), side(2_000_000, 400))
  cold = group(side(2_000_000, 4000), side(100_000, 400))
  expect verdict_of([mild, cold]) == :baseline_better
}

test "a version doesn't win while its missing uploads could undo its lead" {
  expect verdict_of([group(well_known(), side(50_000, 5, possibly_missing: 40))])
    == :awaiting_uploads
  expect verdict_of([group(well_known(), side(50_000, 5, possibly_missing: 3))])
    == :candidate_better
}

test "nor does it lose for faults that it only might have" {
  expect verdict_of([group(well_known(), side(50_000, 50, possibly_missing: 500))])
    == :no_clear_difference
}

test "a lead has to survive unrated episodes, and then missing events along with them" {
  (unrated, possibly_missing, expected) = each(
    (20, 0, Verdict.candidate_better),
    (0, 20, Verdict.candidate_better),
    (20, 20, Verdict.awaiting_uploads),
    (40, 0, Verdict.unrated_faults),
    (40, 40, Verdict.unrated_faults),
  )

  expect verdict_of([group(well_known(), side(50_000, 5, possibly_missing, unrated))]) == expected
}

test "unrated episodes don't make the other version win, or come before too little distance" {
  expect verdict_of([group(well_known(), side(50_000, 50, unrated: 500))]) == :no_clear_difference
  expect verdict_of([group(well_known(), side(50_000, 200, unrated: 500))]) == :baseline_better
  expect verdict_of([group(well_known(), side(49_999.9, 0, unrated: 500))]) == :not_enough_distance
}

// The candidate wins in this group alone.
fn ahead() -> Pair<Side> { group(side(200_000, 40), side(100_000, 0)) }

test "a group is short only while the other version has its threshold and this one doesn't" {
  expect verdict_of([ahead(), group(side(999.9, 0), side(999.9, 200))]) == :candidate_better
  expect verdict_of([ahead(), group(side(1000, 0), side(999.9, 200))]) == :uncompared_faults
  expect verdict_of([ahead(), group(side(1000, 0), side(1000, 200))]) == :baseline_better
}

test "the group threshold is the one that's set" {
  (group_km, expected) = each(
    (2000, Verdict.baseline_better),
    (3000, Verdict.uncompared_faults),
    (3001, Verdict.candidate_better),
  )

  required = Required { ..usual, group_km: Km(group_km) }
  expect verdict_of([ahead(), group(side(3000, 0), side(2000, 200))], required) == expected
}

test "missing events count in a short group, and are enough to make one" {
  cold = side(120_000, 0)
  expect verdict_of([ahead(), group(cold, side(0, 0, unrated: 1))]) == :candidate_better
  expect verdict_of([ahead(), group(cold, side(0, 0, possibly_missing: 59, unrated: 1))])
    == :uncompared_faults
  expect verdict_of([ahead(), group(cold, side(0, 0, possibly_missing: 60))]) == :uncompared_faults
  expect verdict_of([ahead(), group(cold, side(0, 0, possibly_missing: 1))]) == :candidate_better
}

test "supposed distance gives a version neither enough distance nor a lead" {
  flattering = group(side(120_000, 120_000), side(0, 0, unrated: 1))
  expect verdict_of([group(well_known(), side(49_999.9, 0)), flattering]) == :not_enough_distance
  expect verdict_of([group(well_known(), side(50_000, 50)), flattering]) == :no_clear_difference
}

test "a short group where the rival does badly doesn't offset one where the version does" {
  cold = group(side(120_000, 0), side(600, 20))
  hot = group(side(120_000, 12_000), each(side(0, 0), side(0, 1), side(0, 0, unrated: 1)))
  expect verdict_of([ahead(), hot]) == :candidate_better
  expect verdict_of([ahead(), cold, hot]) == :uncompared_faults
}

test "a short group favors a version that's ahead at its worst, and a tie doesn't" {
  rival = side(2000, 12, possibly_missing: 50, unrated: 50)
  expect side(10, 2, possibly_missing: 2, unrated: 1).is_favored(rival, usual)
  expect not side(10, 2, possibly_missing: 2, unrated: 2).is_favored(rival, usual)
  expect side(10, 2, possibly_missing: 2, unrated: 2).is_favored(side(1999.9, 12), usual)
  expect not side(1000, 1).is_favored(rival, usual)
}

// This favors the candidate, but its episodes clump so much that no lead is clear.
fn clumped() -> Pair<Side> {
  group(Side.of([Figures { km: 1000, rated: 30, unrated: 0, possibly_missing: 0 }]), side(10, 1))
}

test "a short group that favors a version can still undo its win" {
  expect verdict_of([ahead(), clumped()]) == :uncompared_faults
}

test "neither an unrated episode nor a missing event brings that win back" {
  hot = group(side(120_000, 24_000), each(side(0, 0, unrated: 1), side(0, 0, possibly_missing: 1)))
  expect verdict_of([ahead(), clumped(), hot]) == :uncompared_faults
}

type Count = Int where 0 <= it <= 1_000_000_000
type Driven = Km where 0 <= it <= 1_000_000_000_000
data Drawn { km: Driven, episodes: Count, possibly_missing: Count, unrated: Count }

fn Drawn.side(self) -> Side { side(@km, @episodes, @possibly_missing, @unrated) }

test "it doesn't matter which version is called the baseline" (drawn: List<(Drawn, Drawn)>) {
  swapped = verdict_of(drawn.map(((a, b)) => group(b.side(), a.side())))
  expect verdict_of(drawn.map(((a, b)) => group(a.side(), b.side()))) == match swapped {
    :baseline_better => :candidate_better
    :candidate_better => :baseline_better
    else => swapped
  }
}

test "unrated episodes never make a winner" (drawn: List<(Drawn, Drawn)>) {
  verdict = verdict_of(drawn.map(((a, b)) => group(a.side(), b.side())))
  without = verdict_of(
    drawn.map(((a, b)) => group(Drawn { ..a, unrated: 0 }.side(), Drawn { ..b, unrated: 0 }.side()))
  )
  if without is :not_enough_distance | :no_clear_difference
      or verdict is :baseline_better | :candidate_better {
    expect verdict == without
  }
}

test "groups that aren't comparable only ever take a win away" (drawn: List<(Drawn, Drawn)>) {
  pairs = drawn.map(((a, b)) => group(a.side(), b.side()))
  judgment = judge(pairs, usual)
  without = judge(pairs.filter(pair => is_comparable(pair, usual)), usual)
  expect Judgment { ..judgment, verdict: without.verdict } == without
  if judgment.verdict == :uncompared_faults {
    expect without.verdict is :baseline_better | :candidate_better
  } else {
    expect judgment.verdict == without.verdict
  }
}

type Limit = Km where 1 <= it <= 1_000_000_000_000

test "the limit on a vehicle changes no rate, and only ever withholds a verdict" (
  drawn: List<(Drawn, Drawn)>,
  limit: Limit,
) {
  pairs = drawn.map(((a, b)) => group(a.side(), b.side()))
  (limited, full) = (judge(pairs, Required { ..usual, max_vehicle_km: limit }), judge(pairs, usual))
  expect limited.verdict == full.verdict or limited.verdict == :not_enough_distance
  expect Standing { ..limited.baseline, counted_km: full.baseline.counted_km } == full.baseline
  expect Standing { ..limited.candidate, counted_km: full.candidate.counted_km } == full.candidate
}

type Multiple = Int where 0 <= it <= 1000

test "no mix of groups makes a winner of equal versions" (
  drawn: List<(Drawn, Multiple, Multiple)>,
) {
  groups = drawn.map(((unit, a, b)) => {
    group(side(unit.km * a, unit.episodes * a), side(unit.km * b, unit.episodes * b))
  })

  expect verdict_of(groups) is :not_enough_distance | :no_clear_difference
}

test "the version with the higher rate never wins" (drawn: List<(Drawn, Drawn)>) {
  judgment = judge(drawn.map(((a, b)) => group(a.side(), b.side())), usual)
  (some(baseline), some(candidate)) = (judgment.baseline.rate, judgment.candidate.rate) else return
  if judgment.verdict is :candidate_better { expect candidate.estimate < baseline.estimate }
  if judgment.verdict is :baseline_better { expect baseline.estimate < candidate.estimate }
}
