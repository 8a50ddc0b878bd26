part of privacy

proof fn scope_sees_alike(scope: Scope, codes: Set<Code>, a: State, b: State) {
  require every code: Code {
    if scope.has(code) { codes.has(code) }
  }

  require differ_only_outside(codes, a, b)
  claim scope.sees_alike(a, b)

  prove every vin: Vin { look_alike(a.ledgers.row(vin), b.ledgers.row(vin), scope) } by {
    ledgers_look_alike(
      a.ledgers.row(vin),
      saved_log(a.events, vin),
      b.ledgers.row(vin),
      saved_log(b.events, vin),
      scope,
      codes,
    )
  }

  same_vehicles_come_in_same_order(a, b)
}

// Only its scope can make a comparison be refused.
proof fn comparison_is_reported(
  state: State,
  reader: Reader,
  wanted: comparison.Wanted,
  period: Period,
  required: Required,
) {
  require outcome(state, reader, :comparison(wanted, period, required)) returns _
  require Scope.of(state.components, reader, wanted.component, wanted.code) returns _
  claim comparison.report(state, reader, wanted, period, required) returns _
}

spec fn look_alike(a: Ledger?, b: Ledger?, scope: Scope) -> Bool {
  match (a, b) {
    (some(one), some(other)) => one.has_same_driving(other)
      and identical(scope.shown(one.episodes), scope.shown(other.episodes))
    else => a is none and b is none
  }
}

proof fn ledgers_look_alike(
  a: Ledger?,
  a_log: [Event],
  b: Ledger?,
  b_log: [Event],
  scope: Scope,
  codes: Set<Code>,
) {
  require every code: Code {
    if scope.has(code) { codes.has(code) }
  }

  require ledger_matches_log(a, a_log), ledger_matches_log(b, b_log), are_alike(a_log, b_log, codes)
  claim look_alike(a, b, scope)

  prove a_log.is_empty() or b_log.map(it => it.limited_to(codes)).has(a_log[0].limited_to(codes))
  prove b_log.is_empty() or a_log.map(it => it.limited_to(codes)).has(b_log[0].limited_to(codes))

  if a is some(one) and b is some(other) {
    ledger.alike_logs_have_agreeing_totals(one, a_log, other, b_log, codes)
    episodes.agreeing_counts(one.episodes, other.episodes, codes)
    narrower_filter_decides(one.episodes.all_counts(), scope, codes)
    narrower_filter_decides(other.episodes.all_counts(), scope, codes)
  }
}

proof fn narrower_filter_decides(counts: [Counts], scope: Scope, codes: Set<Code>) {
  require every code: Code {
    if scope.has(code) { codes.has(code) }
  }

  claim identical(
    counts
      .filter(((source, _)) => codes.has(source.code))
      .filter(((source, _)) => scope.has(source.code)),
    counts.filter(((source, _)) => scope.has(source.code)),
  )
}

proof fn same_vehicles_come_in_same_order(a: State, b: State) {
  require every vin: Vin { (a.ledgers.row(vin) is none) == (b.ledgers.row(vin) is none) }
  claim identical(a.vins_with_ledgers(), b.vins_with_ledgers())

  (first, second) = (a.vins_with_ledgers(), b.vins_with_ledgers())
  same_members_sorted(first, second, (x, y) => x < y)
}
