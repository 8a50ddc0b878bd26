part of faults

pub proof fn depends_only_on_scope(
  a: State,
  b: State,
  reader: Reader,
  wanted: Wanted,
  period: Period,
  scope: Scope,
  visible: Scope,
) {
  require Scope.of(a.components, reader, wanted.component, wanted.code) returns found
    and identical(found, scope)
  require visible_to(a.components, reader) returns _,
    identical(visible_to(a.components, reader), visible)
  require scope.sees_alike(a, b), visible.sees_alike(a, b)
  require report(a, reader, wanted, period) returns _, report(b, reader, wanted, period) returns _
  claim identical(report(a, reader, wanted, period), report(b, reader, wanted, period))

  tallies_agree(a, b, scope, wanted.version, period)
  if wanted.component is none and wanted.code is none { return }
  rows = in_order(tally(a, scope, wanted.version, period))
  sums_agree(a, b, visible, period, rows[min(wanted.skip, rows.size)..].first_items(wanted.limit))
}

proof fn tallies_agree(a: State, b: State, scope: Scope, version: Version?, period: Period) {
  require scope.sees_alike(a, b)
  require tally(a, scope, version, period) returns _, tally(b, scope, version, period) returns _
  claim identical(tally(a, scope, version, period), tally(b, scope, version, period))

  prove every done in 0..a.vins_with_ledgers().size + 1 {
    identical(
      tally.given(a, scope, version, period).after(done).rows,
      tally.given(b, scope, version, period).after(done).rows,
    )
  }
}

proof fn sums_agree(a: State, b: State, scope: Scope, period: Period, page: [Row]) {
  require scope.sees_alike(a, b)
  require sum_fleet(a, scope, period, page) returns _, sum_fleet(b, scope, period, page) returns _
  claim identical(sum_fleet(a, scope, period, page), sum_fleet(b, scope, period, page))

  prove every done in 0..a.vins_with_ledgers().size + 1 {
    identical(
      sum_fleet.given(a, scope, period, page).after(done).sums,
      sum_fleet.given(b, scope, period, page).after(done).sums,
    )
  }
}
