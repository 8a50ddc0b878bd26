part of ledger

// However a log was ordered, or split into uploads, it has the same totals.
pub proof fn a_log_has_one_total(a: Ledger, a_log: [Event], b: Ledger, b_log: [Event]) {
  require a.is_total_of(a_log), b.is_total_of(b_log)
  require every event: Event { a_log.has(event) == b_log.has(event) }
  claim identical(a, b)

  order_is_ignored(a, a_log, b_log)
  prove every x: Replay {
    every y: Replay {
      if is_timeline(x.steps, b_log, Frontier {}) and is_timeline(y.steps, b_log, Frontier {}) {
        identical(x.steps, y.steps)
      }
    }
  } by {
    timeline.a_log_has_one_timeline(x.steps, y.steps, b_log)
  }
}

// Whatever the log, each version's distance is the sum of its months.
pub proof fn months_add_up(ledger: Ledger, log: [Event], version: Version) {
  require ledger.is_total_of(log)
  claim ledger.mileage.months_on(version).sum(it => it.km) == ledger.mileage.assigned_to(version)

  prove every replay: Replay {
    if identical(Ledger {}.after_all(replay.steps), some(ledger)) { ledger.mileage.months_add_up() }
  } by {
    replay_keeps_months(ledger, replay.steps)
  }
}

proof fn replay_keeps_months(ledger: Ledger, steps: [Step]) {
  require identical(Ledger {}.after_all(steps), some(ledger))
  decreases steps.size
  claim ledger.mileage.months_add_up()

  if steps.size > 0 { last_step_comes_last(Ledger {}, steps) }
  if steps.size > 0 and Ledger {}.after_all(steps[..steps.size - 1]) is some(earlier) {
    replay_keeps_months(earlier, steps[..steps.size - 1])
  }
}

pub proof fn order_is_ignored(ledger: Ledger, a: [Event], b: [Event]) {
  require ledger.is_total_of(a), every event: Event { a.has(event) == b.has(event) }
  claim ledger.is_total_of(b)

  prove every replay: Replay {
    if is_timeline(replay.steps, a, Frontier {}) { is_timeline(replay.steps, b, Frontier {}) }
  } by {
    timeline.order_of_events_is_ignored(replay.steps, a, b, Frontier {})
  }
}

// Appending gives the ledger that starting again would.
pub proof fn appending_keeps_total(before: Ledger, log: [Event], after: Ledger, more: [Event]) {
  require before.is_total_of(log), before.can_append(more), after.follows(before, more)
  claim after.is_total_of(log + more)

  prove every x: Replay {
    every y: Replay {
      if is_timeline(x.steps, log, Frontier {})
          and identical(Ledger {}.after_all(x.steps), some(before))
          and is_timeline(y.steps, more, before.frontier())
          and identical(before.after_all(y.steps), some(after)) {
        after.is_total_of(log + more)
      }
    }
  } by {
    frontier_ends_log(before, x.steps, log)
    timeline.timelines_join(x.steps, log, y.steps, more, before.frontier())
    replays_join(Ledger {}, x.steps, before, y.steps)
  }
}

pub proof fn new_ledger_is_total_of(log: [Event]) {
  require log.is_empty()
  claim Ledger.new().is_total_of(log)

  is_a_replay(Ledger {}, Ledger {}, log, Replay { steps: [] })
}

proof fn is_a_replay(end: Ledger, start: Ledger, events: [Event], replay: Replay) {
  require is_timeline(replay.steps, events, start.frontier())
  require identical(start.after_all(replay.steps), some(end))
  claim end.follows(start, events)
}

proof fn last_step_comes_last(start: Ledger, steps: [Step]) {
  require steps.size > 0
  claim identical(
    start.after_all(steps),
    after_one(start.after_all(steps[..steps.size - 1]), steps[steps.size - 1]),
  )
}

proof fn replays_join(start: Ledger, first: [Step], middle: Ledger, rest: [Step]) {
  require identical(start.after_all(first), some(middle))
  claim identical(start.after_all(first + rest), middle.after_all(rest))

  if rest.size > 0 {
    last_step_comes_last(start, first + rest)
    replays_join(start, first, middle, rest[..rest.size - 1])
  }
}

proof fn frontier_ends_log(ledger: Ledger, steps: [Step], log: [Event]) {
  require is_timeline(steps, log, Frontier {}), identical(Ledger {}.after_all(steps), some(ledger))
  claim ledger.frontier().ends(log, Frontier {})

  frontier_ends_steps(ledger, steps)
  prove every event in log { steps.has(:event(event)) }
}

proof fn frontier_ends_steps(ledger: Ledger, steps: [Step]) {
  require timeline.is_in_order(steps), identical(Ledger {}.after_all(steps), some(ledger))

  spec end = ledger.frontier()
  claim end.seq >= 0
  claim every step in steps {
    if step is :event(event) { event.seq <= end.seq and event.at <= end.at }
  }

  claim end.seq == 0 or any step in steps { step is :event(event) and event.seq == end.seq }
  claim end.at == timeline.dawn
    or any step in steps { step is :event(event) and event.at == end.at }

  if steps.size > 0 { last_step_comes_last(Ledger {}, steps) }
  if steps.size > 0 and Ledger {}.after_all(steps[..steps.size - 1]) is some(earlier) {
    frontier_ends_steps(earlier, steps[..steps.size - 1])
  }
}
