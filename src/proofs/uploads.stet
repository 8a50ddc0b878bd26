part of uploads

// Whether `after` has the events of `before`, and these in one vehicle's log, and no others.
spec fn has_gained(after: State, before: State, vin: Vin, added: [Event]) -> Bool {
  every event in added { after.events.row((vin, event.seq)) == some(event) }
    and every key: (Vin, Int) {
      after.events.row(key) == before.events.row(key)
        or (before.events.row(key) is none
          and after.events.row(key) is some(event)
          and key.0 == vin
          and key.1 == event.seq
          and added.has(event))
    }
}

spec fn is_ledger_after(totals: Ledger, state: State, vin: Vin, added: [Event]) -> Bool {
  saved = state.ledgers.row(vin) else Ledger.new()
  if saved.can_append(added) { return totals.follows(saved, added) }
  not are_filed_by_number(state.events) or totals.is_total_of(saved_log(state.events, vin))
}

// `logged` is the state once it has the events, and `after` once it has the new ledger too.
proof fn upload_keeps_totals(
  before: State,
  logged: State,
  after: State,
  vin: Vin,
  added: [Event],
  totals: Ledger,
) {
  require before.totals_match_logs(), has_gained(logged, before, vin, added)
  require identical(logged.ledgers, before.ledgers), identical(after.events, logged.events)
  require is_ledger_after(totals, logged, vin, added)
  require every other: Vin {
    identical(
      after.ledgers.row(other),
      if other == vin and not added.is_empty() { some(totals) } else { before.ledgers.row(other) },
    )
  }

  claim after.totals_match_logs()

  prove every other: Vin {
    ledger_matches_log(after.ledgers.row(other), saved_log(after.events, other))
  } by {
    was = saved_log(before.events, other)
    now = saved_log(after.events, other)
    if other == vin and not added.is_empty() {
      prove now.has(added[0])
      if (before.ledgers.row(vin) else Ledger.new()).can_append(added) {
        appended_log_matches(before.ledgers.row(vin), was, totals, now, added)
      }
    } else {
      same_log_matches(before.ledgers.row(other), was, now)
    }
  }
}

proof fn appended_log_matches(
  saved: Ledger?,
  was: [Event],
  totals: Ledger,
  now: [Event],
  added: [Event],
) {
  spec start = saved else Ledger.new()

  require ledger_matches_log(saved, was), start.can_append(added), totals.follows(start, added)
  require every event: Event { now.has(event) == (was.has(event) or added.has(event)) }

  claim totals.is_total_of(now)

  if saved is none { ledger.new_ledger_is_total_of(was) }
  ledger.appending_keeps_total(start, was, totals, added)
  ledger.order_is_ignored(totals, was + added, now)
}

proof fn same_log_matches(saved: Ledger?, was: [Event], now: [Event]) {
  require ledger_matches_log(saved, was), every event: Event { now.has(event) == was.has(event) }
  claim ledger_matches_log(saved, now)

  if saved is some(totals) { ledger.order_is_ignored(totals, was, now) }
  prove was.is_empty() or now.has(was[0])
}
