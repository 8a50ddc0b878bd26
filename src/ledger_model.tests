// Tries the ledger on generated logs, against a slow model and against what really happened.
import ./events { Event, Kind }
import ./ledger { Ledger }
import ./logs { assigned, episodes_on, event }
import ./mileage { Km }
import ./names { Version }

type Build = a | b | c
type Trouble = p1 | p2
type Action = idle | install(Build) | rollback(Build) | fault(Trouble)
type Hours = Int where 0 <= it <= 3
type Speed = Int where 0 <= it <= 120
type Chance = Int where 0 <= it <= 7

fn kind_of(action: Action) -> Kind {
  match action {
    :idle => :odometer
    :install(build) => :install(build.name)
    :rollback(build) => :rollback(build.name)
    :fault(trouble) => :fault(trouble.name)
  }
}

// The vehicle drives for a while, and then something happens.
data Step { drive: Hours, speed: Speed, action: Action, has_reading: Bool, loss: Chance }

data Life {
  arrived: List<Event> = [],
  true_km: Map<Version, Km> = Map(),
  true_faults: Map<Version, Int> = Map(),
}

fn live(steps: [Step]) -> Life {
  var life = Life { arrived: [event(1, 0, :install("a"), km: 0)] }
  var hour = 0, odometer: Km = 0, version: Version = "a"
  for index, step in steps {
    driven = Km.units(step.drive * 8 * step.speed * 10)
    hour += step.drive * 8
    odometer += driven
    life.true_km.get_or_insert(version, 0) += driven
    match step.action {
      :idle => {}
      :install(build) | :rollback(build) => version = build.name
      :fault(_) => life.true_faults.increment(version)
    }

    if step.loss == 5 { continue }
    var sent = event(index + 2, hour, kind_of(step.action))
    if step.has_reading or step.action is :idle { sent.km = odometer }
    life.arrived.push(sent)
  }

  life
}

fn follows_gap(log: [Event], at: Int) -> Bool {
  log[at].seq > 1 and not log.any(other => other.seq == log[at].seq - 1)
}

fn version_after(log: [Event], at: Int) -> Version? {
  for earlier in reverse 0..at + 1 {
    if log[earlier].kind is :install(version) | :rollback(version) { return version }
    if follows_gap(log, earlier) { return none }
  }

  none
}

// Returns the version that ran all the way from one event to another, with nothing missing.
fn sole_version(log: [Event], from: Int, to: Int) -> Version? {
  var seen = Set<Version>()
  for at in from + 1..to + 1 {
    if follows_gap(log, at) { return none }
    if log[at].at > log[at - 1].at { seen.add(try version_after(log, at - 1)) }
  }

  if seen.size == 1 { seen.keys()[0] } else { none }
}

// Returns the positions of each pair of readings that has time or a gap between them.
fn stretches(log: [Event]) -> List<(Int, Int)> {
  var found = List<(Int, Int)>(), from = 0
  for to in 1..log.size {
    if log[to].km is none { continue }
    has_gap = List.filled_by(to - from, i => follows_gap(log, from + 1 + i)).has(true)
    if log[to].at > log[from].at or has_gap {
      found.push((from, to))
      from = to
    }
  }

  found
}

// Returns the positions of the faults that begin an episode on this version.
fn beginnings(log: [Event], version: Version?) -> List<Int> {
  var found = List<Int>()
  for at, fault in log {
    if fault.kind is not :fault(_) or version_after(log, at) != version { continue }
    if not found.any(first => log[first].kind == fault.kind and fault.at < log[first].at + 24h) {
      found.push(at)
    }
  }

  found
}

test "the ledger agrees with a slow model" (steps: List<Step>) {
  log = live(steps).arrived
  ledger = Ledger.of(log.reversed())
  expect episodes_on(ledger, none) == (beginnings(log, none).size, 0)
  for build in Build.all {
    version: Version = build.name
    owned = stretches(log).filter(((from, to)) => sole_version(log, from, to) == some(version))
    km = owned.sum(
      ((from, to)) => (log[to].km else panic("a reading")) - (log[from].km else panic("a reading"))
    )
    begun = beginnings(log, version)
    rated = begun.count(at => owned.any(((from, to)) => from < at <= to))
    expect assigned(ledger, version) == km
    expect episodes_on(ledger, version) == (begun.size, rated)
  }
}

test "whatever is missing, no version gets distance or faults that weren't its own" (
  steps: List<Step>,
) {
  life = live(steps)
  ledger = Ledger.of(life.arrived)
  for build in Build.all {
    expect assigned(ledger, build.name) <= (life.true_km.get(build.name) else 0)
    expect episodes_on(ledger, Version(build.name)).0 <= (life.true_faults.get(build.name) else 0)
  }
}

// These contradict each other freely: clocks and odometers jump both ways.
data Wild { skipped: Hours, hour: Chance, action: Action, km: Speed? }

test "appending gives the same ledger as starting again" (wild: List<Wild>, is_in_order: Bool) {
  var log = List<Event>(), seq = 0, ledger = Ledger.of([])
  for next in if is_in_order { wild.sorted_by(it => it.hour) } else { copy wild } {
    seq += 1 + next.skipped / 3
    var sent = event(seq, next.hour * 8, kind_of(next.action))
    if next.km is some(km) { sent.km = Km.units(km * 500) }
    log.push(sent)
    if ledger.can_append([sent]) { ledger.append([sent]) } else { ledger = Ledger.of(log) }
    expect ledger == Ledger.of(log.reversed())
  }
}
