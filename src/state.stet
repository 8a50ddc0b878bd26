// The stored data, and the rules that every change follows.
import server/saved_state { Tx }
import server/store
import ./access
import ./names { Name, Vin }

// Versions are only compared among vehicles of the same group.
pub data Group { model: Name, climate: Name }

pub type State { pub vehicles: store.Table<Vin, Group> = store.Table() }
pub State is store.Tables

pub const database = saved_state.Database<State>.new()

pub State is saved_state.Stored {
  fn rules(before: State, after: State, edit tx: Tx) {
    // A new table won't compile until it's listed here.
    State { vehicles } = after

    is_admin = tx.role == access.admin_role
    registered_by_admin = vehicles.all_changes(before.vehicles, (_, _, _) => is_admin)
    tx.guard_rule("only an admin registers a vehicle", registered_by_admin)
  }
}
