part of faults

pub proof fn depends_only_on_scope(
  a: State,
  b: State,
  reader: Reader,
  wanted: Wanted,
  period: Period,
  visible: Scope,
) {
  require visible_to(a.components, reader) returns _,
    identical(visible_to(a.components, reader), visible)
  require visible.sees_alike(a, b)
  require report(a, reader, wanted, period) returns _, report(b, reader, wanted, period) returns _
  claim identical(report(a, reader, wanted, period), report(b, reader, wanted, period))

  if Scope.of(a.components, reader, wanted.component, wanted.code) returns listed {
    tallies_agree(a, b, visible, listed, wanted.version, period)
  }
}

proof fn tallies_agree(
  a: State,
  b: State,
  visible: Scope,
  listed: Scope,
  version: Version?,
  period: Period,
) {
  require visible.sees_alike(a, b)
  require tally(a, visible, listed, version, period) returns _,
    tally(b, visible, listed, version, period) returns _
  claim identical(
    tally(a, visible, listed, version, period),
    tally(b, visible, listed, version, period),
  )

  prove every done in 0..a.vins_with_ledgers().size + 1 {
    identical(
      tally.given(a, visible, listed, version, period).after(done).tallied,
      tally.given(b, visible, listed, version, period).after(done).tallied,
    )
  }
}
