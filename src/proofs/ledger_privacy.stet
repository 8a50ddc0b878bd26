// Shows that faults in other codes change nothing in a ledger but those codes' episodes, and that a
// fault's `km` changes nothing at all.
part of ledger

pub spec fn Ledger.has_same_driving(self, other: Ledger) -> Bool {
  identical(self, Ledger { ..other, episodes: @episodes })
}

pub spec fn Ledger.agrees(self, other: Ledger, codes: Set<Code>) -> Bool {
  @has_same_driving(other) and @episodes.agrees(other.episodes, codes)
}

// Reports read only ledgers, so no distance, count or verdict depends on a fault's `km`.
pub proof fn km_of_faults_is_ignored(
  a: Ledger,
  a_log: [Event],
  b: Ledger,
  b_log: [Event],
  codes: Set<Code>,
) {
  require a.is_total_of(a_log), b.is_total_of(b_log), a_log.size == b_log.size
  require every i in 0..a_log.size {
    b_log[i] == Event {
      ..a_log[i],
      km: if a_log[i].kind is :fault(_) { b_log[i].km } else { a_log[i].km },
    }
  }

  claim a.has_same_driving(b)
  claim identical(a.episodes.counts_in(codes), b.episodes.counts_in(codes))

  alike_logs_have_agreeing_totals(a, a_log, b, b_log, codes)
  episodes.agreeing_counts(a.episodes, b.episodes, codes)
}

pub proof fn alike_logs_have_agreeing_totals(
  a: Ledger,
  a_log: [Event],
  b: Ledger,
  b_log: [Event],
  codes: Set<Code>,
) {
  require a.is_total_of(a_log), b.is_total_of(b_log), are_alike(a_log, b_log, codes)
  claim a.agrees(b, codes)

  prove every x: Replay {
    every y: Replay {
      if is_timeline(x.steps, a_log, Frontier {})
          and identical(Ledger {}.after_all(x.steps), some(a))
          and is_timeline(y.steps, b_log, Frontier {})
          and identical(Ledger {}.after_all(y.steps), some(b)) {
        a.agrees(b, codes)
      }
    }
  } by {
    timeline.alike_logs_have_alike_steps(x.steps, a_log, y.steps, b_log, codes)
    alike_steps_keep_agreement(a, x.steps, b, y.steps, codes)
  }
}

proof fn alike_steps_keep_agreement(
  a: Ledger,
  a_steps: [Step],
  b: Ledger,
  b_steps: [Step],
  codes: Set<Code>,
) {
  require identical(Ledger {}.after_all(a_steps), some(a))
  require identical(Ledger {}.after_all(b_steps), some(b))
  require timeline.steps_are_alike(a_steps, b_steps, codes)
  decreases a_steps.size
  claim a.agrees(b, codes)

  if a_steps.is_empty() { return }

  last = a_steps.size - 1
  last_step_comes_last(Ledger {}, a_steps)
  last_step_comes_last(Ledger {}, b_steps)
  if Ledger {}.after_all(a_steps[..last]) is some(was_a)
      and Ledger {}.after_all(b_steps[..last]) is some(was_b) {
    alike_steps_keep_agreement(was_a, a_steps[..last], was_b, b_steps[..last], codes)
    a_step_keeps_agreement(was_a, a_steps[last], was_b, b_steps[last], codes)
  }
}

proof fn a_step_keeps_agreement(
  a: Ledger,
  a_step: Step,
  b: Ledger,
  b_step: Step,
  codes: Set<Code>,
) {
  require a.agrees(b, codes), a_step.limited_to(codes) == b_step.limited_to(codes)
  require a.after(a_step) returns _, b.after(b_step) returns _
  claim a.after(a_step).agrees(b.after(b_step), codes)
}
