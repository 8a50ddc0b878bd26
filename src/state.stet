// The stored data, and the rules that every change follows.
part totals

import error
import server/saved_state { Tx }
import server/store
import ./access { Holder }
import ./events { Event }
import ./ledger { Ledger }
import ./names { Code, Name, Vin }

// Versions are only compared among vehicles of the same model and climate.
pub data ModelAndClimate { model: Name, climate: Name }

pub data ApiKey { holder: Holder, hash: Text }
pub data KeyIndexes { hash: store.Index<Text> }

pub KeyIndexes is store.Indexes<Text, ApiKey> {
  fn add_keys(edit self, _id: Text, key: ApiKey) { @hash.add_unique(key.hash) }
}

pub data Component { supplier: Name, codes: Set<Code> }
pub data ComponentIndexes { code: store.Index<Text> }

pub ComponentIndexes is store.Indexes<Name, Component> {
  fn add_keys(edit self, _name: Name, component: Component) {
    for code in component.codes { @code.add_unique(code) }
  }
}

pub type ComponentTable = store.Table<Name, Component, store.InMemory, ComponentIndexes>

pub type State {
  pub keys: store.Table<Text, ApiKey, store.InMemory, KeyIndexes> = store.Table(),
  pub components: store.Table<Name, Component, store.InMemory, ComponentIndexes> = store.Table(),
  pub vehicles: store.Table<Vin, ModelAndClimate> = store.Table(),
  // Each vehicle's log, by event number. This is the only table that keeps growing.
  pub events: store.Table<(Vin, Int), Event, store.OnDisk> = store.Table(),
  // What each log adds up to, so that a report needn't read any events.
  pub ledgers: store.Table<Vin, Ledger> = store.Table(),
  pub counting_edition: Int = 0,  // that the ledgers were counted by
}

pub State is store.Tables

pub const database = saved_state.Database<State>.new()

pub State is saved_state.Stored {
  // A key may be revoked after its request has begun.
  fn check_caller(self, user: saved_state.AppUser, _now: Moment) {
    hash = user.key_hash else return
    if @keys.find(it => it.hash, hash) is none { fail error.new(401, code: "key_revoked") }
  }

  fn rules(before: State, after: State, edit tx: Tx) {
    // A new table won't compile until it's listed here.
    State { keys, components, vehicles, events, ledgers, counting_edition: _ } = after

    is_admin = tx.role == access.admin_rank
    issued_by_admin = keys.all_changes(before.keys, (_, _, _) => is_admin)
    tx.guard_rule("only an admin issues or revokes a key", issued_by_admin)

    defined_by_admin = components.all_changes(before.components, (_, _, _) => is_admin)
    tx.guard_rule("only an admin defines a component", defined_by_admin)

    registered_by_admin = vehicles.all_changes(before.vehicles, (_, _, _) => is_admin)
    tx.guard_rule("only an admin registers a vehicle", registered_by_admin)

    log_only_grows = events.all_old_rows(before.events, _ => false)
    kept_log_only_grows = tx.keeps_rule("an event is never changed or removed", log_only_grows)
    proved require kept_log_only_grows

    sent_by_vehicle =
      events.all_changes(before.events, ((vin, _), _, _) => access.is_vehicle(tx.user_id, vin))
    tx.guard_rule("only a vehicle adds to its log", sent_by_vehicle)

    is_recount = before.counting_edition != ledger.counting_edition and tx.user_id == ""
    counted_by_vehicle = is_recount
      or ledgers.all_changes(before.ledgers, (vin, _, _) => access.is_vehicle(tx.user_id, vin))
    tx.guard_rule("only a vehicle or a recount changes its ledger", counted_by_vehicle)

    if is_recount {
      counted_from_log = ledgers.all_changes(
        before.ledgers,
        (vin, _, totals) => totals == some(after.recounted(vin)),
      )
      tx.guard_rule("a recount writes only the total of the vehicle's log", counted_from_log)
    }

    if not tx.skips_proof {
      proved require if before.totals_match_logs() { after.totals_match_logs() }
    }
  }
}
