// A slow model of a ledger, written from NOTES.md and README.md. It keeps no running state, and
// finds each answer by searching the whole log. Here a log is in order of time, and `at` is a
// position in it.
import time
import /src/episodes { Count, Source }
import /src/events { Event }
import /src/ledger { Ledger, PossiblyMissing }
import /src/mileage { Km, Owner }
import /src/months { Month }
import /src/names { Version }
import /src/timeline { Gap }

fn gaps(log: [Event]) -> List<Gap> {
  var found = List<Gap>()
  numbers = log.map(it => Int(it.seq)).sorted()
  for at, seq in numbers {
    previous = numbers.get(at - 1) else 0
    if previous + 1 < seq { found.push(Gap { from: previous + 1, through: seq - 1 }) }
  }

  found
}

// A gap comes as early as it can while following every event that's numbered before it.
fn place_of(log: [Event], gap: Gap) -> Int {
  (log.find_last_where(it => it.seq < gap.from) else -1) + 1
}

fn gap_before(log: [Event], at: Int) -> Gap? {
  gaps(log).first_where(gap => place_of(log, gap) == at)
}

fn version_before(log: [Event], at: Int) -> Version? {
  if gap_before(log, at) is none { version_after(log, at - 1) } else { none }
}

fn version_after(log: [Event], at: Int) -> Version? {
  if (try log.get(at)).kind is :install(version) | :rollback(version) { return version }
  version_before(log, at)
}

fn last_named_before(log: [Event], at: Int) -> Version? {
  version_after(log, try log[..at].find_last_where(it => it.kind is :install(_) | :rollback(_)))
}

fn reading_in(event: Event) -> Km? {
  if event.kind is :odometer | :install(_) | :rollback(_) { Km(try event.km) } else { none }
}

// The driving up to the reading at `to`, from the one before it.
data Stretch { from: Int?, to: Int, end: Km, km: Km, follows_drop: Bool, regains: Bool }

fn stretches(log: [Event]) -> List<Stretch> {
  var found = List<Stretch>()
  for to, event in log {
    end = reading_in(event) else continue
    km = end - found.sum(it => it.km)
    follows_drop = found.last() is some(last) and last.km < 0
    stretch = Stretch {
      from: found.last()?.to,
      to,
      end,
      km,
      follows_drop,
      regains: regains(end, found),
    }

    if not stretch.is_repeat(log) { found.push(stretch) }
  }

  found
}

// Whether this is the first reading to get back to one that the odometer fell from.
fn regains(reading: Km, earlier: [Stretch]) -> Bool {
  any at in 0..earlier.size {
    start = earlier[at].end - earlier[at].km
    start <= reading and earlier[at..].all(it => it.end < start)
  }
}

// Whether the next reading that differs falls back into this stretch.
fn Stretch.is_undone(self, log: [Event]) -> Bool {
  later = log[@to..].filter_map(reading_in)
  later.first_where(km => km != @end) is some(next) and @end - @km <= next < @end
}

// One reading may come with several events.
fn Stretch.is_repeat(self, log: [Event]) -> Bool {
  from = @from else return false
  has_gap = any at in from + 1..@to + 1 { gap_before(log, at) is not none }
  @km == 0 and log[from].at == log[@to].at and (@follows_drop or not has_gap)
}

fn Stretch.owner(self, log: [Event]) -> Owner {
  first = @first_owner(log)
  if first is :version(_) and @is_undone(log) { :uncertain(:bad_reading) } else { first }
}

// Who got it as it ended. An uncertain stretch has the first of its reasons.
fn Stretch.first_owner(self, log: [Event]) -> Owner {
  from = @from else return :uncertain(:before_first_reading)
  if @follows_drop { return :uncertain(:bad_reading) }

  var ran = Set<Version>()
  for at in from + 1..=@to {
    if gap_before(log, at) is not none { return :uncertain(:missing_events) }
    if log[at].at == log[at - 1].at { continue }
    ran.add(version_before(log, at) else return :uncertain(:unknown_version))
    if ran.size > 1 { return :uncertain(:version_changed) }
  }

  ms = (log[@to].at - log[from].at).ms()
  if @km < 0 or @regains or @km * 3_600_000 > Km(300) * ms { return :uncertain(:bad_reading) }
  :version(ran.keys()[0])
}

fn source_at(log: [Event], at: Int) -> Source? {
  :fault(code) = log[at].kind else return none
  version = version_before(log, at)
  Source { version, code, suspect: if version is none { last_named_before(log, at) } else { none } }
}

// Returns the position and the source of each fault that begins an episode.
fn beginnings(log: [Event]) -> List<(Int, Source)> {
  var found = List<(Int, Source)>()
  for at, fault in log {
    source = source_at(log, at) else continue
    if not found.any(((first, of)) => of == source and fault.at < log[first].at + 24h) {
      found.push((at, source))
    }
  }

  found
}

fn shares(log: [Event]) -> Map<Owner, Km> {
  var found = Map<Owner, Km>()
  for stretch in stretches(log) {
    if stretch.km < 0 { continue }

    // It stays listed if it loses the stretch.
    _ = found.get_or_insert(stretch.first_owner(log), 0)
    found.get_or_insert(stretch.owner(log), 0) += stretch.km
  }

  found
}

fn month_at(at: Moment) -> Month { 12 * time.date(at).year + time.date(at).month - 1 }

// How much of it was driven before the month began.
fn Stretch.driven_before(self, log: [Event], month: Int) -> Km {
  (since, until) = (log[@from else panic("it's a version's")].at, log[@to].at)
  first_day = time.Date.of(month / 12, month % 12 + 1, 1) else panic("it's a month")
  elapsed = max(since, min(first_day.start_of_day(), until)) - since
  Km.units(Int(i128(@km.units) * i128(elapsed.micros()) / i128((until - since).micros())))
}

fn monthly_km(log: [Event], version: Version) -> Map<Month, Km> {
  var found = Map<Month, Km>()
  for stretch in stretches(log).filter(it => it.owner(log) == :version(version)) {
    for month in month_at(log[0].at)..=month_at(log[stretch.to].at) {
      km = stretch.driven_before(log, month + 1) - stretch.driven_before(log, month)
      if km != 0 { found.get_or_insert(month, 0) += km }
    }
  }

  found
}

fn counts(log: [Event]) -> Map<Source, Map<Month, Count>> {
  var found = Map<Source, Map<Month, Count>>()
  closed = stretches(log)
  for (at, source) in beginnings(log) {
    month = month_at(log[at].at)
    edit count = found.get_or_insert(source, Map()).get_or_insert(month, Count { month })
    count.episodes += 1
    stretch = closed.first_where(it => at <= it.to) else continue
    if stretch.owner(log) is :version(owner) and source.version == some(owner) { count.rated += 1 }
  }

  found
}

fn possibly_missing(log: [Event]) -> List<PossiblyMissing> {
  gaps(log).filter_map(gap => {
    at = place_of(log, gap)
    version = try last_named_before(log, at)
    some(PossiblyMissing {
      version,
      faults: min(gap.through + 1 - gap.from, 10),
      since: month_at(log[at - 1].at),
      until: log.get(at).map(next => month_at(next.at)),
    })
  })
}

fn rollbacks_from(log: [Event]) -> Map<Version, Int> {
  var found = Map<Version, Int>()
  for at, event in log {
    :rollback(to) = event.kind else continue
    if version_before(log, at) is some(from) and from != to { found.increment(from) }
  }

  found
}

pub fn expect_model_agrees(events: [Event]) {
  log = events.sorted_by(it => (it.at, it.seq))
  ledger = Ledger.of(events.reversed())
  expect ledger.mileage.shares == shares(log)
  for owner, _ in ledger.mileage.shares {
    :version(version) = owner else continue
    driven = ledger.mileage.months_on(version).filter(it => it.km != 0)
    expect driven.map(it => (it.month, it.km))
      == monthly_km(log, version).map((month, km) => (month, km))
  }

  expect ledger.mileage.wound_back == stretches(log).sum(it => max(-it.km, 0))
  expect ledger.episodes.counts().map(((source, monthly)) => (source, copy monthly))
    == counts(log).map((source, monthly) => (source, monthly.values()))
  expect ledger.running == version_before(log, log.size)
  expect ledger.gaps == gaps(log)
  expect ledger.possibly_missing == possibly_missing(log)
  expect ledger.rollbacks_from == rollbacks_from(log)
  expect ledger.last_seq == (log.map(it => Int(it.seq)).max() else 0)
  expect ledger.last_at == log.last()?.at
}
