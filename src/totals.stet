// How a vehicle's saved totals relate to its saved log.
part of state

pub type EventTable = store.Table<(Vin, Int), Event, store.OnDisk>

pub spec fn saved_log(events: EventTable, vin: Vin) -> [Event] {
  opaque

  claim every event: Event {
    result.has(event) == (events.row((vin, event.seq)) == some(event))
  }

  events.entries()
    .filter(((key, event)) => key.0 == vin and key.1 == event.seq)
    .map(((_, event)) => event)
}

pub spec fn are_filed_by_number(events: EventTable) -> Bool {
  every key: (Vin, Int) {
    if events.row(key) is some(event) { event.seq == key.1 }
  }
}

// A vehicle has a ledger just if it has events, and the ledger is the total of all those events.
pub spec fn State.totals_match_logs(self) -> Bool { tables_match(@ledgers, @events) }

// `State.rules` proves that every change keeps this true.
pub proof fn new_state_matches() { claim State {}.totals_match_logs() }

spec fn tables_match(ledgers: store.Table<Vin, Ledger>, events: EventTable) -> Bool {
  are_filed_by_number(events)
    and every vin: Vin { ledger_matches_log(ledgers.row(vin), saved_log(events, vin)) }
}

pub spec fn ledger_matches_log(saved: Ledger?, log: [Event]) -> Bool {
  if saved is some(totals) {
    not log.is_empty() and totals.is_total_of(log)
  } else {
    log.is_empty()
  }
}

pub spec fn State.vins_with_ledgers(self) -> [Vin] { @ledgers.entries().map(((vin, _)) => vin) }

// Reports for suppliers loop over this, since a proof doesn't know the order of a loop over a
// table.
pub fn State.reporting_vins(self) -> List<Vin> {
  claim identical(result, @vins_with_ledgers())

  @ledgers.all().keys()
}

pub fn State.ledger(self, vin: Vin) -> Ledger { @ledgers.get(vin) else Ledger.new() }

pub fn State.recounted(self, vin: Vin) -> Ledger {
  claim if are_filed_by_number(@events) { result.is_total_of(saved_log(@events, vin)) }

  log = @events.all().under(vin).values()
  totals = Ledger.of(log)
  proof if are_filed_by_number(@events) {
    prove every event in log { @events.row((vin, event.seq)) == some(event) }

    ledger.order_is_ignored(totals, log, saved_log(@events, vin))
  }

  totals
}
