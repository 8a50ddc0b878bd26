// Brings saved ledgers up to date, after a change to how events are counted.
import server/rules
import ./ledger { Ledger, counting_edition }
import ./names { Vin }
import ./state { State, are_filed_by_number, database, saved_log }

// This runs before the server takes requests. If it's cut short, the next start does it again.
pub fn update_ledgers() {
  if database.state().counting_edition == counting_edition { return }
  for vin in database.state().ledgers.all().keys() {
    database.change(rules.no_caller(), (state, _) => update_ledger(edit state, vin))
  }

  database.change(rules.no_caller(), (state, _) => state.counting_edition = counting_edition)
}

fn update_ledger(edit state: State, vin: Vin) {
  claim if (old state).totals_match_logs() { state.totals_match_logs() }

  // Whatever an older build saved, it now equals the total of the log. Only its maps' order may
  // differ.
  claim if succeeds
      and are_filed_by_number(state.events)
      and (old state).ledgers.row(vin) is not none {
    any total: Ledger {
      total.is_total_of(saved_log(state.events, vin)) and state.ledgers.row(vin) == some(total)
    }
  }

  saved = state.ledgers.get(vin) else return
  recounted = state.recounted(vin)
  if recounted != saved { state.ledgers.put(vin, recounted) }
}
