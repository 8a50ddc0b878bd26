part of timeline

pub proof fn order_of_events_is_ignored(steps: [Step], a: [Event], b: [Event], start: Frontier) {
  require has_just(steps, a, start), every event: Event { a.has(event) == b.has(event) }
  claim has_just(steps, b, start)
}

// Events that are later in both number and time only add steps at the end.
pub proof fn timelines_join(
  steps: [Step],
  log: [Event],
  more_steps: [Step],
  more: [Event],
  middle: Frontier,
) {
  require is_timeline(steps, log, Frontier {}), middle.ends(log, Frontier {})
  require is_timeline(more_steps, more, middle)
  require every event in more { event.seq > middle.seq and event.at >= middle.at }
  claim is_timeline(steps + more_steps, log + more, Frontier {})
}

pub proof fn a_log_has_one_timeline(a: [Step], b: [Step], log: [Event]) {
  require is_timeline(a, log, Frontier {}), is_timeline(b, log, Frontier {})
  claim identical(a, b)

  prove every step in a { step.belongs(log, Frontier {}) and b.has(step) }
  prove every step in b { step.belongs(log, Frontier {}) and a.has(step) }
}

pub spec fn Step.limited_to(self, codes: Set<Code>) -> Step {
  claim result.at() == @at() and result.seq() == @seq()

  if self is :event(event) { :event(event.limited_to(codes)) } else { self }
}

pub spec fn steps_are_alike(a: [Step], b: [Step], codes: Set<Code>) -> Bool {
  a.size == b.size and every i in 0..a.size { a[i].limited_to(codes) == b[i].limited_to(codes) }
}

pub proof fn alike_logs_have_alike_steps(
  a: [Step],
  a_log: [Event],
  b: [Step],
  b_log: [Event],
  codes: Set<Code>,
) {
  require is_timeline(a, a_log, Frontier {}), is_timeline(b, b_log, Frontier {})
  require are_alike(a_log, b_log, codes)
  claim steps_are_alike(a, b, codes)

  (a_steps, b_steps) = (a.map(it => it.limited_to(codes)), b.map(it => it.limited_to(codes)))
  a_events = a_log.map(it => it.limited_to(codes))
  b_events = b_log.map(it => it.limited_to(codes))
  limiting_keeps_timeline(a, a_log, codes)
  order_of_events_is_ignored(a_steps, a_events, b_events, Frontier {})
  a_log_has_one_timeline(a_steps, b_steps, b_events)
}

proof fn limiting_keeps_timeline(steps: [Step], log: [Event], codes: Set<Code>) {
  require is_timeline(steps, log, Frontier {})

  spec limited_steps = steps.map(it => it.limited_to(codes))
  spec limited_log = log.map(it => it.limited_to(codes))
  claim is_timeline(limited_steps, limited_log, Frontier {})

  prove every step in steps { step.limited_to(codes).belongs(limited_log, Frontier {}) }

  prove every event in log { limited_steps.has(:event(event.limited_to(codes))) } by {
    prove Step.event(event).belongs(log, Frontier {})
  }
}
