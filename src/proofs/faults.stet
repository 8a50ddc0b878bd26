part of faults

pub proof fn depends_only_on_scope(
  a: State,
  b: State,
  reader: Reader,
  wanted: Wanted,
  period: Period,
  scope: Scope,
) {
  require Scope.of(a.components, reader, wanted.component, wanted.code) returns found
    and identical(found, scope)
  require scope.sees_alike(a, b)
  require report(a, reader, wanted, period) returns _, report(b, reader, wanted, period) returns _
  claim identical(report(a, reader, wanted, period), report(b, reader, wanted, period))

  tallies_agree(a, b, scope, wanted.version, period)
}

proof fn tallies_agree(a: State, b: State, scope: Scope, version: Version?, period: Period) {
  require scope.sees_alike(a, b)
  require tally(a, scope, version, period) returns _, tally(b, scope, version, period) returns _
  claim identical(tally(a, scope, version, period), tally(b, scope, version, period))

  prove every done in 0..a.vins_with_ledgers().size + 1 {
    identical(
      tally.given(a, scope, version, period).after(done).rows,
      tally.given(b, scope, version, period).after(done).rows,
    )
  }
}
