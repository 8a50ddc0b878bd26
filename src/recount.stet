// Brings saved ledgers up to date, after a change to how events are counted.
import server/rules
import ./ledger { counting_edition }
import ./state { database }

// This runs before the server takes requests. If it's cut short, the next start does it again.
pub fn update_ledgers() {
  if database.state().counting_edition == counting_edition { return }
  for vin in database.state().ledgers.all().keys() {
    database.change(rules.no_caller(), (state, _) => {
      recounted = state.recounted(vin)
      if recounted != state.ledger(vin) { state.ledgers.put(vin, recounted) }
    })
  }

  database.change(rules.no_caller(), (state, _) => state.counting_edition = counting_edition)
}
