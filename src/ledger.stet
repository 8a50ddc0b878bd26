// What one vehicle's events add up to. A ledger depends only on which events have arrived, and not
// on when they arrived or in what order.
part proofs/ledger, proofs/ledger_privacy

import server/store
import ./episodes { Episodes, Source }
import ./events { Event, are_alike }
import ./mileage { Mileage, Reading }
import ./months { Month, Period, month_of }
import ./names { Code, Version }
import ./timeline { Frontier, Gap, Step, is_timeline }

// Add 1 to this whenever events are counted differently, so that saved ledgers are counted again.
pub const counting_edition = 6

// The faults that one gap could be hiding, and the last version that was named before it. The
// months are those of the events on either side of it in time, and there may be none after it yet.
pub data PossiblyMissing { version: Version, faults: Int, since: Month, until: Month? = none }

pub fn PossiblyMissing.months(self) -> Period { Period { first: @since, last: @until else @since } }

pub type Ledger {
  pub readonly mileage: Mileage = Mileage(),
  pub readonly episodes: Episodes = Episodes(),
  pub readonly running: Version? = none,
  last_named: Version? = none,  // by an install or a rollback, even if a gap has followed
  pub readonly rollbacks_from: Map<Version, Int> = Map(),
  pub readonly possibly_missing: List<PossiblyMissing> = [],
  pub readonly gaps: List<Gap> = [],
  pub readonly last_seq: Int = 0,
  pub readonly last_at: Moment? = none,
}

pub Ledger is store.Row {
  possibly_missing as "unseen"
  removed = ["unseen_faults"]
}

spec data Replay { steps: List<Step> }

// Whether this is what `start` becomes when the events are replayed in order of time, with each gap
// in its place.
pub spec fn Ledger.follows(self, start: Ledger, events: [Event]) -> Bool {
  any replay: Replay {
    is_timeline(replay.steps, events, start.frontier())
      and identical(start.after_all(replay.steps), some(self))
  }
}

pub spec fn Ledger.is_total_of(self, log: [Event]) -> Bool { @follows(Ledger {}, log) }

// This is none if a step would panic, as by overflowing a count. The proof in `State.rules` fails
// if this is recursive, or if a function that leads to it is `opaque`.
spec fn Ledger.after_all(self, steps: [Step]) -> Ledger? {
  var ledger = some(self)
  for step in steps { ledger = after_one(ledger, step) }
  ledger
}

spec fn after_one(before: Ledger?, step: Step) -> Ledger? {
  ledger = try before
  if ledger.after(step) returns _ { ledger.after(step) } else { none }
}

fn Ledger.after(self, step: Step) -> Ledger {
  var ledger = copy self
  ledger.apply(step)
  ledger
}

pub fn Ledger.new() -> Ledger { Ledger {} }

// No two of the events may have the same number.
pub fn Ledger.of(events: [Event]) -> Ledger {
  claim result.is_total_of(events)

  var ledger = Ledger {}
  ledger.append(events)
  ledger
}

// Counts what makes a ledger grow: its gaps, its versions, its pairs of version and code, and the
// readings that its odometer has yet to regain. Months aren't counted, since each takes a few
// bytes, and the calendar and the limit on events bound them.
pub fn Ledger.entry_count(self) -> Int {
  @gaps.size + @mileage.entry_count() + @rollbacks_from.size + @episodes.source_count()
}

// If this is false, the events change the past, and the ledger has to be made again from all of
// them.
pub fn Ledger.can_append(self, events: [Event]) -> Bool {
  events.all(event => event.seq > @last_seq and event.at >= (@last_at else event.at))
}

pub fn Ledger.append(edit self, events: [Event]) {
  require @can_append(events)
  claim @follows(old self, events)

  steps = timeline.of(events, @frontier())
  for done, step in steps {
    invariant identical((old self).after_all(steps[..done]), some(self))

    proof last_step_comes_last(old self, steps[..done + 1])
    @apply(step)
  }
}

fn Ledger.frontier(self) -> Frontier {
  Frontier { seq: @last_seq, at: @last_at else timeline.dawn }
}

spec fn Ledger.possibly_missing_on(self, version: Version) -> Int {
  @possibly_missing.sum(it => if it.version == version { it.faults } else { 0 })
}

fn Ledger.apply(edit self, step: Step) {
  claim @frontier() == match step {
    :event(event) => Frontier { seq: max(old @last_seq, event.seq), at: event.at }
    :gap(_, _) => (old self).frontier()
  }

  claim if (old @mileage).months_add_up() { @mileage.months_add_up() }
  claim if step is :gap(_, _) { @running is none and @mileage.stretch is some(:uncertain(_)) }

  // Each missing event may be a fault of the version that was named last, up to ten for a gap.
  claim if step is :gap(gap, _) and old @last_named is some(version) {
    @possibly_missing_on(version)
      == (old self).possibly_missing_on(version) + min(gap.through - gap.from + 1, 10)
  }

  match step {
    :event(event) => {
      end_gaps(edit @possibly_missing, event.at)
      @record(event)
    }
    :gap(gap, at) => @cross_gap(gap, at)
  }
}

fn end_gaps(edit possibly_missing: List<PossiblyMissing>, next_event_at: Moment) {
  claim possibly_missing.size == old possibly_missing.size
  claim every at in 0..possibly_missing.size {
    possibly_missing[at]
      == PossiblyMissing { ..(old possibly_missing)[at], until: possibly_missing[at].until }
  }

  for at in reverse 0..possibly_missing.size {
    if possibly_missing[at].until is not none { break }
    possibly_missing[at].until = month_of(next_event_at)
  }
}

// A gap stops a version's distance, so if a fault is what's missing, the version has been given
// just the driving that went well. This allows for that fault and the codes that it set off. With
// no limit, one car that lost a year's log would block every verdict.
const max_faults_per_gap = 10

// A missing event may be an install, so the version is unknown until the next one. But it may well
// be the same, so a second gap counts against it too.
fn Ledger.cross_gap(edit self, gap: Gap, at: Moment) {
  claim @running is none and @mileage.stretch is some(:uncertain(_))

  @running = none
  if @last_named is some(version) {
    faults = min(gap.through - gap.from + 1, max_faults_per_gap)
    @possibly_missing.push(PossiblyMissing { version, faults, since: month_of(at) })
  }

  @gaps.push(gap)
  @mileage.doubt(:missing_events)
}

fn Ledger.record(edit self, event: Event) {
  // Only an install or a rollback changes the version.
  claim (@running, @last_named) == match event.kind {
    :install(version) | :rollback(version) => (some(version), some(version))
    :odometer | :fault(_) => (old @running, old @last_named)
  }

  // A fault begins an episode for the version that's installed, unless it's part of one already.
  // Nothing else changes any count of episodes.
  claim every source: Source {
    begins = event.kind == :fault(source.code)
      and source.version == old @running
      and source.suspect == (if old @running is none { old @last_named } else { none })
      and not (old @episodes).covers(source, event.at)
    @episodes.total(source) == (old @episodes).total(source) + if begins { 1 } else { 0 }
  }

  // A version only keeps the open stretch, or gains its distance, if it ran for all of it.
  spec time_passed = old @last_at is some(previous) and event.at > previous
  claim every version: Version {
    had_stretch = old @mileage.stretch == some(:version(version))
    ran_throughout = if time_passed {
      old @running == some(version) and (had_stretch or old @mileage.stretch is none)
    } else {
      had_stretch
    }

    ran_throughout
      or (@mileage.stretch != some(:version(version))
        and @mileage.assigned_to(version) <= (old @mileage).assigned_to(version))
  }

  // Only a reading ends a stretch, and that's the `km` of any event but a fault.
  spec reading = if event.kind is :fault(_) { none } else { event.km }
  claim if reading is none and (time_passed or old @mileage.stretch is not none) {
    @mileage.stretch is not none
  }

  claim @mileage.odometer == (reading else old @mileage.odometer)
  claim if (old @mileage).months_add_up() { @mileage.months_add_up() }

  if @last_at is some(last) and event.at > last { @mileage.pass_time(@running) }
  @last_at = event.at
  @last_seq = max(@last_seq, event.seq)

  match event.kind {
    :odometer => {}
    :install(version) => @install(version)
    :rollback(version) => @roll_back_to(version)
    :fault(code) => @report_fault(code, event.at)
  }

  if event.reading() is some(km) { @take_reading(Reading { at: event.at, km }) }
}

fn Ledger.install(edit self, version: Version) {
  @running = version
  @last_named = version
}

fn Ledger.roll_back_to(edit self, version: Version) {
  if @running is some(left) and left != version { @rollbacks_from.increment(left) }
  @install(version)
}

fn Ledger.report_fault(edit self, code: Code, at: Moment) {
  suspect = if @running is none { @last_named } else { none }
  @episodes.report(Source { version: @running, code, suspect }, at)
}

// An episode is rated, or unrated again, along with the distance that it began in.
fn Ledger.take_reading(edit self, reading: Reading) {
  closing = @mileage.take_reading(reading) else return
  if closing.took_back_rise { @episodes.unrate_last_rise() }
  match closing.owner {
    :version(version) => @episodes.close_stretch(version, closing.has_moved)
    :uncertain(_) => @episodes.close_stretch(none, closing.has_moved)
  }
}
