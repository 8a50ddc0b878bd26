// What a vehicle reports.
import ./mileage { Odometer }
import ./names { Code, Version }

// A vehicle numbers its events from 1, so a number that's absent shows that an upload is missing.
// The top of the range is each vehicle's quota.
pub type Seq = Int where 1 <= it <= 200_000

// An install or a rollback names the version that runs from then on.
pub type Kind = odometer | install(Version) | rollback(Version) | fault(Code)

pub data Event { seq: Seq, at: Moment, kind: Kind, km: Odometer? = none }

// A fault's `km` is only kept for the log. As a reading, it would give a version the driving that
// led up to its faults before any of the driving that went well.
pub fn Event.reading(self) -> Odometer? {
  if @kind is :fault(_) { none } else { @km }
}

// All of an event that a report on these codes may depend on. That's never a fault's `km`, and of a
// fault in another code it's just the number and the time.
pub spec fn Event.limited_to(self, codes: Set<Code>) -> Event {
  :fault(code) = @kind else return self
  Event { ..self, kind: if codes.has(code) { @kind } else { :odometer }, km: none }
}

pub spec fn are_alike(a: [Event], b: [Event], codes: Set<Code>) -> Bool {
  every event: Event {
    a.map(it => it.limited_to(codes)).has(event) == b.map(it => it.limited_to(codes)).has(event)
  }
}
