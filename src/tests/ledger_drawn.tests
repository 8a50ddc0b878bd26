// Tries the ledger on generated logs, against a slow model and against what really happened.
import sim
import /src/episodes { Source }
import /src/events { Event, Kind }
import /src/ledger { Ledger }
import /src/mileage { Km }
import /src/names { Version }
import ./helpers/logs { assigned, episodes_on, event, saved_size }
import ./models/slow_ledger { expect_model_agrees }

type Build = a | b | c
type Trouble = p1 | p2
type Action = idle | install(Build) | rollback(Build) | fault(Trouble)
type Hours = Int where 0 <= it <= 3
type Speed = Int where 0 <= it <= 120
type Chance = Int where 0 <= it <= 7

fn kind_of(action: Action) -> Kind {
  match action {
    :idle => :odometer
    :install(build) => :install(build.name)
    :rollback(build) => :rollback(build.name)
    :fault(trouble) => :fault(trouble.name)
  }
}

// The vehicle drives for a while, and then something happens. If that's a fault, it's found and
// numbered `found_after` steps later.
data Step {
  drive: Hours,
  speed: Speed,
  action: Action,
  has_reading: Bool,
  found_after: Chance,
  loss: Chance,
}

data Happening { event: Event, numbered_at_step: Int, is_lost: Bool }

data Life {
  arrived: List<Event> = [],
  true_km: Map<Version, Km> = Map(),
  true_faults: Map<Version, Int> = Map(),
}

fn live(steps: [Step]) -> Life {
  var life = Life { arrived: [event(1, 0, :install("a"), km: 0)] }
  var hour = 0, odometer: Km = 0, version: Version = "a", happenings = List<Happening>()
  for index, step in steps {
    driven = Km.units(step.drive * 8 * step.speed * 10)
    hour += step.drive * 8
    odometer += driven
    life.true_km.get_or_insert(version, 0) += driven
    match step.action {
      :idle => {}
      :install(build) | :rollback(build) => version = build.name
      :fault(_) => life.true_faults.increment(version)
    }

    var sent = event(1, hour, kind_of(step.action))
    if step.has_reading or step.action is :idle { sent.km = odometer }

    // Only its number can put a fault before another event of the same moment.
    may_be_late = step.action is :fault(_) and steps.get(index + 1)?.drive != 0
    numbered_at_step = index + if may_be_late { step.found_after } else { 0 }
    happenings.push(Happening { event: sent, numbered_at_step, is_lost: step.loss == 5 })
  }

  for index, next in happenings.sorted_by(it => it.numbered_at_step) {
    if not next.is_lost { life.arrived.push(Event { ..next.event, seq: index + 2 }) }
  }

  life
}

test "the ledger agrees with a slow model" (steps: List<Step>) {
  set_time_limit(120s)
  expect_model_agrees(live(steps).arrived)
}

test "whatever is missing, no version gets distance or faults that weren't its own" (
  steps: List<Step>,
) {
  life = live(steps)
  ledger = Ledger.of(life.arrived)
  for build in Build.all {
    expect assigned(ledger, build.name) <= (life.true_km.get(build.name) else 0)
    expect episodes_on(ledger, Version(build.name)).0 <= (life.true_faults.get(build.name) else 0)
  }
}

// A day's driving, which ends with an install and a reading.
data Leg { km: Speed, next: Build }

test "a wrong reading that's contradicted gives no version distance, however long it sticks" (
  legs: List<Leg>,
) {
  var log: List<Event> = [event(1, 0, :install("a"), km: 5000)], true_km = Map<Build, Km>()
  var odometer: Km = 5000, running = Build.a
  for leg in legs + List.filled(2, Leg { km: 0, next: :a }) {
    odometer += Km(leg.km)
    true_km.get_or_insert(running, 0) += Km(leg.km)
    running = leg.next
    log.push(event(log.size + 1, 24 * log.size, :install(running.name), km: odometer))
  }

  // It's below the right reading before it, or above the right one after it.
  first = 1 + Sim.below(log.size - 2)
  end = first + 1 + Sim.below(log.size - 1 - first)
  (some(before), some(after)) = (log[first - 1].km, log[end].km) else panic("each has a reading")
  error = sim.one_of<Km>([0.1, 50, 5000])
  wrong = sim.one_of<Km>([before - error, after + error])
  for at in first..end { log[at].km = wrong }

  ledger = Ledger.of(log)
  for build in Build.all {
    expect assigned(ledger, build.name) <= (true_km.get(build) else 0)
  }
}

// These contradict each other freely: clocks and odometers jump both ways.
data Wild { skipped: Hours, hour: Chance, action: Action, km: Speed? }

fn wild_log(wild: [Wild], is_in_order: Bool) -> List<Event> {
  var log = List<Event>(), seq = 0
  for next in if is_in_order { wild.sorted_by(it => it.hour) } else { copy wild } {
    seq += 1 + next.skipped / 3
    var sent = event(seq, next.hour * 8, kind_of(next.action))
    if next.km is some(km) { sent.km = Km.units(km * 500) }
    log.push(sent)
  }

  log
}

test "the ledger agrees with the model on a log that contradicts itself" (
  wild: List<Wild>,
  is_in_order: Bool,
) {
  set_time_limit(120s)
  expect_model_agrees(wild_log(wild, is_in_order))
}

test "appending gives the same ledger as starting again" (wild: List<Wild>, is_in_order: Bool) {
  var log = List<Event>(), ledger = Ledger.of([])
  for sent in wild_log(wild, is_in_order) {
    log.push(sent)
    if ledger.can_append([sent]) { ledger.append([sent]) } else { ledger = Ledger.of(log) }
    expect ledger == Ledger.of(log.reversed())
  }
}

// With the distances below, these fall on both sides of an episode's length and of the top speed.
const short_pauses: List<Duration> = [0s, 0s, 0s, 1199ms, 1200ms, 1h, 1h, 23h, 24h - 1ms, 24h]

// The log begins with a January, which has 744 hours.
const long_pauses: List<Duration> = [0s, 1us, 2h, 200h, 743h, 744h - 1us, 744h, 1500h]

// A log that's mostly sound, so that each flaw has distance to spoil.
fn flawed_log(actions: [Action], pauses: [Duration]) -> List<Event> {
  var log: List<Event> = [event(1, 0, :install("a"), km: 1000)]
  var seq = 1, now = Moment.epoch(), odometer: Km = 1000
  for action in actions {
    seq += if Sim.below(10) == 9 { sim.one_of([2, 11, 12]) } else { 1 }
    now += sim.one_of(pauses)
    odometer = max(odometer + sim.one_of<Km>([0, 0, 0.1, 50, 300, 300.1, -0.1, -200]), 0)
    var sent = Event { seq, at: now, kind: kind_of(action) }
    if action is :fault(_) { sent.at -= sim.one_of([0s, 0s, 0s, 1h, 30h]) }
    if action is :idle or Sim.below(2) == 0 { sent.km = odometer }
    log.push(sent)
  }

  log
}

test "it agrees where faults are old, an odometer goes backward or a car goes too fast" (
  actions: List<Action>,
) {
  set_time_limit(120s)
  expect_model_agrees(flawed_log(actions, short_pauses))
}

test "it agrees on each month of such a log" (actions: List<Action>) {
  set_time_limit(120s)
  expect_model_agrees(flawed_log(actions, long_pauses))
}

// Follows each fault with one of another code, which has the same time and `km`.
fn with_twin_faults(log: [Event]) -> List<Event> {
  var twinned = List<Event>()
  for at, sent in log {
    seq = sent.seq + twinned.size - at
    twinned.push(Event { ..sent, seq })
    :fault(code) = sent.kind else continue
    twinned.push(Event { ..sent, seq: seq + 1, kind: :fault("twin-{code}") })
  }

  twinned
}

test "consecutive faults at the same moment are counted and rated alike" (actions: List<Action>) {
  set_time_limit(120s)
  counts = Ledger.of(with_twin_faults(flawed_log(actions, short_pauses))).episodes.counts()
  twins = counts.filter(((source, _)) => source.code.starts_with("twin-"))
  expect twins == counts
    .filter(((source, _)) => not source.code.starts_with("twin-"))
    .map(((source, monthly)) => (Source { ..source, code: "twin-{source.code}" }, monthly))
}

type Habits = List<Action> where 1 <= it.size <= 4

test "whatever a car keeps doing, its ledger only grows by its months and what the quota counts" (
  habits: Habits,
) {
  set_time_limit(120s)
  for daily_km in [none, some(Km(-1)), some(Km(0)), some(Km(1))] {
    for seq_step in [1, 2] {
      ledger = Ledger.of(List.filled_by(1000, day => {
        var sent = event(1 + seq_step * day, 24 * day, kind_of(habits[day % habits.size]))
        if daily_km is some(km) { sent.km = 1000 + km * day }
        sent
      }))

      month_counts = ledger.episodes.counts().map(it => it.1.size)
        + Build.all.map(build => ledger.mileage.months_on(build.name).size)
      expect month_counts.all(it => it <= 33)

      // These sizes are for names of a letter or two.
      expect saved_size(ledger) <= 200 + 100 * ledger.entry_count() + 12 * month_counts.sum()
    }
  }
}
