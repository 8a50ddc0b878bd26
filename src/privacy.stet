// Proves that nothing a supplier is sent depends on faults in other codes. Nothing calls this code.
part proofs/privacy

import error
import ./access { Reader }
import ./comparison { Comparison }
import ./components { ComponentsReply }
import ./episodes { Counts }
import ./events { Event, are_alike }
import ./faults { FaultsReply }
import ./ledger { Ledger }
import ./months { Period }
import ./names { Code, Vin }
import ./paging { Page }
import ./scope { Scope, supplies, visible_to }
import ./state { State, ledger_matches_log, saved_log }
import ./verdict { Required }

// Every route that a supplier may call. Add a case for each new one.
pub type Get =
  | comparison(comparison.Wanted, Period, Required)
  | faults(faults.Wanted, Period)
  | components(Page)

pub type Outcome =
  | comparison(Comparison)
  | faults(FaultsReply)
  | components(ComponentsReply)
  | refused(error.Error)

pub fn outcome(state: State, reader: Reader, get: Get) -> Outcome {
  reply_to(state, reader, get) catch refusal { :refused(refusal) }
}

fn reply_to(state: State, reader: Reader, get: Get) -> Outcome {
  match get {
    :comparison(wanted, period, required) =>
      :comparison(comparison.report(state, reader, wanted, period, required))
    :faults(wanted, period) => :faults(faults.report(state, reader, wanted, period))
    :components(wanted) => :components(components.report(state.components, reader, wanted))
  }
}

// Take two fleets whose logs are the same but for faults outside `codes`, which has all of the
// supplier's own. It gets the same reply or refusal from both, whatever it asks.
// - Each event's number and time are the same in both, since those count for every reader. A
//   fault's `km` needn't be.
// - This trusts each handler to send what its `report` returns for the real caller.
pub proof fn other_faults_change_no_reply(
  a: State,
  b: State,
  reader: Reader,
  codes: Set<Code>,
  get: Get,
) {
  require reader.supplier is some(name) and every code: Code {
    if supplies(a.components, name, code) { codes.has(code) }
  }

  require differ_only_outside(codes, a, b)
  require outcome(a, reader, get) returns _, outcome(b, reader, get) returns _
  claim identical(outcome(a, reader, get), outcome(b, reader, get))

  // A scope is made from the components alone, and sees the same in both fleets.
  if get is :comparison(wanted, period, required)
      and Scope.of(a.components, reader, wanted.component, wanted.code) returns scope {
    scope_sees_alike(scope, codes, a, b)
    comparison_is_reported(a, reader, wanted, period, required)
    comparison_is_reported(b, reader, wanted, period, required)
    comparison.depends_only_on_scope(a, b, reader, wanted, period, required, scope)
  }

  if get is :faults(wanted, period)
      and Scope.of(a.components, reader, wanted.component, wanted.code) returns scope
      and visible_to(a.components, reader) returns visible {
    scope_sees_alike(scope, codes, a, b)
    scope_sees_alike(visible, codes, a, b)
    faults.depends_only_on_scope(a, b, reader, wanted, period, scope, visible)
  }
}

pub spec fn differ_only_outside(codes: Set<Code>, a: State, b: State) -> Bool {
  identical(a.components, b.components)
    and identical(a.vehicles, b.vehicles)
    and a.totals_match_logs()
    and b.totals_match_logs()
    and every vin: Vin {
      are_alike(saved_log(a.events, vin), saved_log(b.events, vin), codes)
    }
}
