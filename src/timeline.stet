// Puts a vehicle's events, and the gaps in their numbers, in the order in which they're replayed.
part proofs/timeline

import json { Json }
import ./events { Event, are_alike }
import ./names { Code }

// A run of event numbers that haven't arrived, though a later one has.
pub data Gap is Json { from: Int, through: Int }

// A gap goes after the latest of the events that are numbered before it. The event that follows it
// is no guide, since that may be an old fault.
pub type Step = event(Event) | gap(Gap, Moment)

pub fn Step.at(self) -> Moment {
  match self {
    :event(event) => event.at
    :gap(_, at) => at
  }
}

pub fn Step.seq(self) -> Int {
  match self {
    :event(event) => event.seq
    :gap(gap, _) => gap.from
  }
}

pub const dawn = Moment.checked_from_micros(-(1 << 59)) else panic("that's the earliest Moment")

// The highest number and the latest time in a log, which may be those of different events.
pub data Frontier { seq: Int = 0, at: Moment = dawn }

// Time decides the order, since a vehicle may find an old fault and give it a new number.
pub spec fn Step.is_before(self, other: Step) -> Bool {
  @at() < other.at() or (@at() == other.at() and @seq() < other.seq())
}

pub spec fn is_in_order(steps: [Step]) -> Bool {
  every j in 0..steps.size {
    every i in 0..j { steps[i].is_before(steps[j]) }
  }
}

// Whether this is one of the events that follow `start`, or one of their gaps at its proper time.
pub spec fn Step.belongs(self, events: [Event], start: Frontier) -> Bool {
  opaque
  match self {
    :event(event) => events.has(event)
    :gap(gap, at) => start.seq < gap.from <= gap.through
      and (gap.from == start.seq + 1 or any event in events { event.seq == gap.from - 1 })
      and any event in events { event.seq == gap.through + 1 }
      and every event in events {
        event.seq > gap.through or (event.seq < gap.from and event.at <= at)
      }
      and start.at <= at
      and (at == start.at or any event in events { event.seq < gap.from and event.at == at })
  }
}

pub spec fn has_just(steps: [Step], events: [Event], start: Frontier) -> Bool {
  every step: Step { steps.has(step) == step.belongs(events, start) }
}

pub spec fn is_timeline(steps: [Step], events: [Event], start: Frontier) -> Bool {
  is_in_order(steps) and has_just(steps, events, start)
}

// Whether this is how far the events reach from `start`.
pub spec fn Frontier.ends(self, events: [Event], start: Frontier) -> Bool {
  start.seq <= @seq
    and start.at <= @at
    and every event in events { start.seq < event.seq <= @seq and event.at <= @at }
    and (@seq == start.seq or any event in events { event.seq == @seq })
    and (@at == start.at or any event in events { event.at == @at })
}

pub fn of(events: [Event], start: Frontier) -> List<Step> {
  claim is_timeline(result, events, start)

  by_number = events.sorted_by(event => event.seq)
  steps = with_gaps(by_number, start)
  proof order_of_events_is_ignored(steps, by_number, events, start)
  steps.sorted_by(step => (step.at(), step.seq()))
}

fn with_gaps(events: [Event], start: Frontier) -> List<Step> {
  claim has_just(result, events, start)
  claim every j in 0..result.size {
    every i in 0..j { result[i].seq() != result[j].seq() }
  }

  var steps = List<Step>(), reached = start
  for done, event in events {
    invariant reached.ends(events[..done], start)

    // A higher number never moves or changes an earlier gap.
    invariant has_just(steps, events[..done], start)

    if event.seq <= reached.seq { panic("each event has a new number") }
    if event.seq > reached.seq + 1 {
      steps.push(:gap(Gap { from: reached.seq + 1, through: event.seq - 1 }, reached.at))
    }

    steps.push(:event(event))
    reached = Frontier { seq: event.seq, at: max(reached.at, event.at) }
  }

  steps
}
