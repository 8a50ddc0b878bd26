// Brings saved ledgers up to date, after a change to how events are counted.
import server/rules
import ./ledger { counting_edition }
import ./names { Vin }
import ./state { State, database }

// This runs before the server takes requests. If it's cut short, the next start does it again.
pub fn update_ledgers() {
  if database.state().counting_edition == counting_edition { return }
  for vin in database.state().ledgers.all().keys() {
    database.change(rules.no_caller(), (state, _) => update_ledger(edit state, vin))
  }

  database.change(rules.no_caller(), (state, _) => state.counting_edition = counting_edition)
}

fn update_ledger(edit state: State, vin: Vin) {
  claim if (old state).totals_match_logs() { state.totals_match_logs() }

  saved = state.ledgers.get(vin) else return
  recounted = state.recounted(vin)
  if recounted != saved { state.ledgers.put(vin, recounted) }
}
