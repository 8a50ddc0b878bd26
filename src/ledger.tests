import ./tests/helpers/logs { assigned, episodes_on, event, saved_size, uncertain }

const start = event(1, 0, :install("a"), km: 0)

fn Ledger.held_against(self) -> List<(Version, Int)> {
  @possibly_missing.map(it => (it.version, it.faults))
}

test "a fault that's found late belongs to the version that it happened on" {
  ledger = Ledger.of([
    start,
    event(2, 10, :install("b"), km: 100),
    event(3, 20, :odometer, km: 150),
    event(4, 5, :fault("P1")),
  ])

  expect episodes_on(ledger, "a") == (1, 1) and episodes_on(ledger, "b") == (0, 0)
  expect assigned(ledger, "a") == 100 and assigned(ledger, "b") == 50
}

test "an install between readings makes their stretch uncertain, but its faults keep a version" {
  ledger = Ledger.of([
    start,
    event(2, 4, :fault("P1")),
    event(3, 5, :install("b")),
    event(4, 6, :fault("P1")),
    event(5, 10, :odometer, km: 100),
  ])

  expect uncertain(ledger, :version_changed) == 100
  expect episodes_on(ledger, "a") == (1, 0) and episodes_on(ledger, "b") == (1, 0)
}

test "a reading at the moment of an install loses no distance, whichever is numbered first" {
  (reading, install) = each((2, 3), (3, 2))
  ledger = Ledger.of([
    start,
    event(reading, 5, :odometer, km: 40),
    event(install, 5, :install("b")),
    event(4, 10, :odometer, km: 100),
  ])

  expect assigned(ledger, "a") == 40 and assigned(ledger, "b") == 60
}

test "numbers settle a fault at the moment of a rollback" {
  (fault, rollback, owner) = each((2, 3, Version("a")), (3, 2, Version("old")))
  ledger = Ledger.of([start, event(fault, 5, :fault("P1")), event(rollback, 5, :rollback("old"))])
  expect episodes_on(ledger, owner) == (1, 0)
  expect ledger.rollbacks_from.get("a") == 1 and ledger.running == some("old")
}

test "after a gap, nothing is assigned until the vehicle names its version again" {
  ledger = Ledger.of([
    start,
    event(4, 10, :odometer, km: 100),
    event(5, 12, :fault("P1")),
    event(6, 20, :install("a"), km: 130),
    event(7, 30, :odometer, km: 200),
  ])

  expect ledger.gaps == [Gap { from: 2, through: 3 }] and ledger.held_against() == [("a", 2)]
  expect uncertain(ledger, :missing_events) == 100 and uncertain(ledger, :unknown_version) == 30
  expect assigned(ledger, "a") == 70 and episodes_on(ledger, none) == (1, 0)
}

test "only events that are later in both number and time can be appended" {
  ledger = Ledger.of([start, event(3, 10, :fault("P1"))])
  expect ledger.can_append([event(4, 10, :fault("P2"))])
  expect not ledger.can_append([event(4, 9, :fault("P2"))])
  expect not ledger.can_append([event(2, 11, :fault("P2"))])
}

test "an old fault that's numbered after a gap doesn't move the gap into the past" {
  ledger = Ledger.of([
    start,
    event(2, 10, :install("b"), km: 100),
    event(4, 5, :fault("P1")),
    event(5, 30, :odometer, km: 300),
  ])

  expect episodes_on(ledger, "a") == (1, 1) and assigned(ledger, "a") == 100
  expect assigned(ledger, "b") == 0 and uncertain(ledger, :missing_events) == 200
}

test "each missing event could be a fault, up to ten for a gap" {
  (next, possibly_missing) = each((3, 1), (12, 10), (5000, 10))
  expect Ledger.of([start, event(next, 10, :odometer, km: 100)]).held_against()
    == [("a", possibly_missing)]
}

test "a wrong low reading that comes with two events gives a version no distance" {
  ledger = Ledger.of([
    event(1, 0, :install("a"), km: 60_000),
    event(2, 1, :odometer, km: 0),
    event(3, 1, :install("a"), km: 0),
    event(4, 240, :odometer, km: 60_100),
  ])

  expect assigned(ledger, "a") == 0 and uncertain(ledger, :bad_reading) == 60_100
}

test "a stretch that's taken back takes its episodes out of the rate, and no others" {
  ledger = Ledger.of([
    start,
    event(2, 24, :fault("P1")),
    event(3, 24, :odometer, km: 100),
    event(4, 48, :fault("P1")),
    event(5, 48, :odometer, km: 5000),
    event(6, 72, :odometer, km: 300),
  ])

  expect assigned(ledger, "a") == 100 and episodes_on(ledger, "a") == (2, 1)
}

test "a wrong high reading gives a version distance if the next one is higher still" {
  ledger = Ledger.of([
    start,
    event(2, 240, :odometer, km: 60_000),
    event(3, 241, :odometer, km: 60_010),
    event(4, 480, :odometer, km: 20),
  ])

  expect assigned(ledger, "a") == 60_010
}

test "another code's fault places a gap by its time, as any event does" {
  (hour, version) = each((100, some(Version("a"))), (10, none))
  ledger = Ledger.of([start, event(2, hour, :fault("U1")), event(4, 50, :fault("C1"))])
  expect ledger.episodes.counts()
    .any(((source, _)) => source.version == version and source.code == "C1")
}

test "a ledger doesn't grow with each episode while its car sends no reading" {
  // Both logs have episodes in the same 33 months.
  sizes = [25, 1].map(days_apart => {
    faults = List.filled_by(1000 / days_apart, i => event(i + 2, 24 * days_apart * i, :fault("P1")))
    saved_size(Ledger.of([start] + faults))
  })

  expect sizes[1] < 2 * sizes[0]
}

test "a gap that hides an install counts against the version before it" {
  ledger = Ledger.of([start, event(3, 20, :fault("P1")), event(4, 21, :rollback("a"), km: 10)])
  expect ledger.held_against() == [("a", 1)]
  expect ledger.episodes.counts()[0].0 == Source { version: none, code: "P1", suspect: "a" }
}

test "gaps with no event after them touch one month, until one arrives" {
  var ledger = Ledger.of([
    start,
    event(2, 10, :odometer, km: 9),
    event(4, 5, :fault("P1")),
    event(6, 5, :fault("P2")),
  ])
  january = 12 * 1970
  expect ledger.possibly_missing.map(it => it.months()) == List.filled(2, Period.just(january))
  ledger.append([event(7, 24 * 70, :odometer, km: 900)])
  expect ledger.possibly_missing.map(it => it.months())
    == List.filled(2, Period { first: january, last: january + 2 })
}

test "another code's fault ends a gap's months by its time, as any event does" {
  ledger = Ledger.of([start, event(3, 24 * 40, :fault("U1")), event(4, 24 * 70, :odometer, km: 9)])
  expect ledger.possibly_missing[0].months() == Period { first: 12 * 1970, last: 12 * 1970 + 1 }
}
