// Each test breaks a rule in `State.rules` on purpose, so that it's noticed if one is weakened.
import ./tests/helpers/logs { event }

fn allows(before: State, after: State, caller: Str, rank: Int = 0) -> Bool {
  var tx = saved_state.fake_tx(caller, Moment.epoch(), rank)
  saved_state.run_rules(before, after, edit tx)
  tx.broken_rule is none
}

fn with_fault(code: Name) -> State {
  var state = State {}
  state.events.insert(("V1", 1), event(1, 0, :fault(code)))
  state
}

test "only a vehicle adds to its log or changes its ledger" {
  var with_ledger = State {}
  with_ledger.ledgers.insert("V1", Ledger.of([]))
  for after in [with_fault("P1"), with_ledger] {
    expect allows(State {}, after, "vehicle:V1")
    expect not allows(State {}, after, "vehicle:V2") and not allows(State {}, after, "supplier:V1")
  }
}

test "a change with no caller may only alter a ledger until the recount is over" {
  before = State { counting_edition: each(0, ledger.counting_edition) }
  var after = State { counting_edition: before.counting_edition }
  after.ledgers.insert("V1", Ledger.of([]))
  expect allows(before, after, "") == (before.counting_edition == 0)
  expect not allows(before, with_fault("P1"), "")
}

// V1 has this log, and a ledger that counts another. A recount is due.
fn miscounted(log: [Event], counted: [Event]) -> State {
  var state = State {}
  for event in log { state.events.insert(("V1", event.seq), event) }
  state.ledgers.insert("V1", Ledger.of(counted))
  state
}

fn may_recount(before: State, vin: Vin, totals: Ledger) -> Bool {
  var after = copy before
  after.ledgers.put(vin, totals)
  allows(before, after, "")
}

test "a recount may write the total of a car's log, but not empty totals" {
  log = [event(1, 0, :install("a"), 0), event(2, 5, :odometer, 70)]
  before = miscounted(log, counted: log[..1])
  expect may_recount(before, "V1", Ledger.of(log))
  expect not may_recount(before, "V1", Ledger.of([]))
}

type DrawnLog = List<Event> where it.size <= 8

fn with_distinct_numbers(events: [Event]) -> List<Event> {
  Map.of(events, it => (it.seq, it)).values()
}

test "whatever a recount writes, it's allowed just if it's the total of that car's log" (
  drawn: DrawnLog,
  other: DrawnLog,
) {
  log = with_distinct_numbers(drawn)
  before = miscounted(log, counted: [event(1, 0, :install("miscounted"), 7)])
  for events in [log, log.filter(it => it.kind is not :fault(_)), with_distinct_numbers(other)] {
    totals = Ledger.of(events)
    is_unchanged = totals == before.ledger("V1")
    expect may_recount(before, "V1", totals) == (totals == Ledger.of(log) or is_unchanged)
    expect may_recount(before, "V2", totals) == events.is_empty()
  }

  var emptied = copy before
  _ = emptied.ledgers.remove("V1")
  expect not allows(before, emptied, "")
}

test "not even its vehicle changes or removes an event" {
  expect not allows(with_fault("P1"), with_fault("P2"), "vehicle:V1")
  expect not allows(with_fault("P1"), State {}, "vehicle:V1")
}

fn needs_admin(after: State) -> Bool {
  allows(State {}, after, "root", access.admin_rank)
    and not allows(State {}, after, "engineer:ann", access.Role.engineer.rank)
}

test "only an admin registers a vehicle" {
  var after = State {}
  after.vehicles.insert("V1", ModelAndClimate { model: "hatch", climate: "mild" })
  expect needs_admin(after)
}

test "only an admin issues a key" {
  var after = State {}
  after.keys.insert("1", ApiKey { holder: Holder { role: :engineer, name: "eve" }, hash: "00" })
  expect needs_admin(after)
}

test "only an admin defines a component" {
  var after = State {}
  after.components.insert("brakes", Component { supplier: "acme", codes: Set() })
  expect needs_admin(after)
}
