part of timeline

pub proof fn order_of_events_is_ignored(steps: [Step], a: [Event], b: [Event], start: Frontier) {
  require has_just(steps, a, start), every event: Event { a.has(event) == b.has(event) }
  claim has_just(steps, b, start)

  prove every event in a { b.has(event) }
  prove every event in b { a.has(event) }
  prove every step: Step { step.belongs(a, start) == step.belongs(b, start) }
}

proof fn steps_of_one_event(event: Event, start: Frontier) {
  require event.seq > start.seq
  claim every step: Step {
    step.belongs([event], start) == match step {
      :event(other) => other == event
      :gap(gap, at) => gap.from == start.seq + 1
        and gap.from <= gap.through
        and gap.through == event.seq - 1
        and at == start.at
    }
  }
}

proof fn steps_of_joined_logs(first: [Event], rest: [Event], start: Frontier, middle: Frontier) {
  require middle.ends(first, start), every event in rest { event.seq > middle.seq }
  claim every step: Step {
    step.belongs(first + rest, start) == (step.belongs(first, start) or step.belongs(rest, middle))
  } by {
    step_of_joined_logs(step, first, rest, start, middle)
  }
}

proof fn step_of_joined_logs(
  step: Step,
  first: [Event],
  rest: [Event],
  start: Frontier,
  middle: Frontier,
) {
  require middle.ends(first, start), every event in rest { event.seq > middle.seq }
  claim if step.belongs(first, start) { step.belongs(first + rest, start) }
  claim if step.belongs(rest, middle) { step.belongs(first + rest, start) }
  claim if step.belongs(first + rest, start) and step.seq() <= middle.seq {
    step.belongs(first, start)
  }

  claim if step.belongs(first + rest, start) and step.seq() > middle.seq {
    step.belongs(rest, middle)
  }
}

// Events that are later in both number and time only add steps at the end.
pub proof fn timelines_join(
  steps: [Step],
  log: [Event],
  more_steps: [Step],
  more: [Event],
  middle: Frontier,
) {
  require is_timeline(steps, log, Frontier {}), middle.ends(log, Frontier {})
  require is_timeline(more_steps, more, middle)
  require every event in more { event.seq > middle.seq and event.at >= middle.at }
  claim is_timeline(steps + more_steps, log + more, Frontier {})

  steps_of_joined_logs(log, more, Frontier {}, middle)
  prove every step in steps { step.belongs(log, Frontier {}) }
  prove every step in steps { step.seq() <= middle.seq and step.at() <= middle.at }
  prove every step in more_steps { step.belongs(more, middle) }
  prove every step in more_steps { step.seq() > middle.seq and step.at() >= middle.at }
  prove is_in_order(steps + more_steps)
}

pub proof fn a_log_has_one_timeline(a: [Step], b: [Step], log: [Event]) {
  require is_timeline(a, log, Frontier {}), is_timeline(b, log, Frontier {})
  claim identical(a, b)

  prove every step in a { step.belongs(log, Frontier {}) and b.has(step) }
  prove every step in b { step.belongs(log, Frontier {}) and a.has(step) }

  same_members_sorted(a, b, (x, y) => x.is_before(y))
}

pub spec fn Step.limited_to(self, codes: Set<Code>) -> Step {
  claim result.at() == @at() and result.seq() == @seq()

  if self is :event(event) { :event(event.limited_to(codes)) } else { self }
}

pub spec fn steps_are_alike(a: [Step], b: [Step], codes: Set<Code>) -> Bool {
  a.size == b.size and every i in 0..a.size { a[i].limited_to(codes) == b[i].limited_to(codes) }
}

pub proof fn alike_logs_have_alike_steps(
  a: [Step],
  a_log: [Event],
  b: [Step],
  b_log: [Event],
  codes: Set<Code>,
) {
  require is_timeline(a, a_log, Frontier {}), is_timeline(b, b_log, Frontier {})
  require are_alike(a_log, b_log, codes)
  claim steps_are_alike(a, b, codes)

  (a_steps, b_steps) = (a.map(it => it.limited_to(codes)), b.map(it => it.limited_to(codes)))
  a_events = a_log.map(it => it.limited_to(codes))
  b_events = b_log.map(it => it.limited_to(codes))
  limiting_keeps_timeline(a, a_log, codes)
  limiting_keeps_timeline(b, b_log, codes)
  order_of_events_is_ignored(a_steps, a_events, b_events, Frontier {})
  a_log_has_one_timeline(a_steps, b_steps, b_events)
  prove every i in 0..a.size { a_steps[i] == b_steps[i] }
}

proof fn limiting_keeps_timeline(steps: [Step], log: [Event], codes: Set<Code>) {
  require is_timeline(steps, log, Frontier {})

  spec limited_steps = steps.map(it => it.limited_to(codes))
  spec limited_log = log.map(it => it.limited_to(codes))
  claim is_timeline(limited_steps, limited_log, Frontier {})

  prove is_in_order(limited_steps)
  prove every step in steps { step.limited_to(codes).belongs(limited_log, Frontier {}) } by {
    prove step.belongs(log, Frontier {})
    if step is :gap(_, _) { gaps_ignore_kinds(step, log, limited_log) }
  }

  prove every event in log { limited_steps.has(:event(event.limited_to(codes))) } by {
    prove Step.event(event).belongs(log, Frontier {})
    prove steps.has(:event(event))
  }

  prove every step: Step {
    if step.belongs(limited_log, Frontier {}) { limited_steps.has(step) }
  } by {
    if step is :gap(_, _) {
      gaps_ignore_kinds(step, limited_log, log)
      prove steps.has(step)
    }
  }
}

proof fn gaps_ignore_kinds(step: Step, a: [Event], b: [Event]) {
  require step is :gap(_, _), step.belongs(a, Frontier {}), a.size == b.size
  require every i in 0..a.size { a[i].seq == b[i].seq and a[i].at == b[i].at }
  claim step.belongs(b, Frontier {})
}
