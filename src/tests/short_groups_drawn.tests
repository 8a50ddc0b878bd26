// Draws fleets in which a version wins where it's comparable, so that its short groups decide.
// Fleets of arbitrary numbers are hardly ever that close.
import random
import /src/mileage { Km }
import /src/verdict { Figures }
import ./helpers/plain_groups { PlainGroup, many_cars, sound_cars, wins }
import ./models/slow_short_groups {
  driven_on, should_win, without_favoring, without_suspect_groups, without_unrated,
}

fn pick(edit rng: random.Rng, choices: [Int]) -> Int { choices[rng.below(choices.size)] }

fn outpost(edit rng: random.Rng) -> PlainGroup {
  stopped = Figures {
    km: Km(pick(edit rng, [0, 30, 490])),
    rated: pick(edit rng, [0, 0, 1, 5]),
    unrated: pick(edit rng, [0, 0, 1, 3]),
    possibly_missing: pick(edit rng, [0, 0, 1, 3]),
  }

  own = List.filled(pick(edit rng, [1, 2]), stopped)
  rivals = pick(edit rng, [1, 10])
  km = Km(pick(edit rng, [1000, 2000]))
  PlainGroup { own, rival: sound_cars(rivals, km, pick(edit rng, [0, 1, 3, 30, 95])) }
}

fn close_calls(seed: u64) -> List<List<PlainGroup>> {
  var rng = random.new(seed), fleets = List<List<PlainGroup>>()
  for _ in 0..200 {
    rival = many_cars(200_000, 2 * (15 + rng.below(25)))
    var fleet: List<PlainGroup> = [PlainGroup { own: many_cars(100_000, 0), rival }]
    for _ in 0..=rng.below(3) { fleet.push(outpost(edit rng)) }
    fleets.push(fleet)
  }

  fleets
}

test "a winner also wins without the short groups that favor it" (seed: u64, is_candidate: Bool) {
  for fleet in close_calls(seed) {
    if wins(fleet, is_candidate) { expect wins(without_favoring(fleet), is_candidate) }
  }
}

test "a winner also wins without the unrated episodes" (seed: u64, is_candidate: Bool) {
  for fleet in close_calls(seed) {
    if wins(fleet, is_candidate) { expect wins(without_unrated(fleet), is_candidate) }
  }
}

test "a winner still wins when others drive on wherever it has faults, arrived or not" (
  seed: u64,
  is_candidate: Bool,
) {
  for fleet in close_calls(seed) {
    if wins(fleet, is_candidate) { expect wins(driven_on(fleet), is_candidate) }
  }
}

test "a winner also wins if it takes an episode to make a group short" (
  seed: u64,
  is_candidate: Bool,
) {
  for fleet in close_calls(seed) {
    if wins(fleet, is_candidate) {
      expect wins(driven_on(without_suspect_groups(fleet)), is_candidate)
    }
  }
}

test "a version wins just when the slow model says so" (seed: u64, is_candidate: Bool) {
  for fleet in close_calls(seed) { expect wins(fleet, is_candidate) == should_win(fleet) }
}

// It would lose without the first short group and its unrated episodes, which no rule asks.
test "a group that's short only by missing events still counts when unrated episodes are ignored" {
  hot = sound_cars(10, 2000, 95)
  fleet = [
    PlainGroup { own: many_cars(100_000, 0), rival: many_cars(200_000, 42) },
    PlainGroup {
      own: [Figures { km: 490, rated: 0, unrated: 0, possibly_missing: 3 }],
      rival: hot,
    },
    PlainGroup {
      own: [Figures { km: 30, rated: 0, unrated: 1, possibly_missing: 3 }],
      rival: sound_cars(1, 1000, 30),
    },
    PlainGroup {
      own: [Figures { km: 490, rated: 0, unrated: 3, possibly_missing: 0 }],
      rival: hot,
    },
  ]

  expect wins(fleet) and should_win(fleet)
}
