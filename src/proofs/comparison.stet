part of comparison

pub proof fn depends_only_on_scope(
  a: State,
  b: State,
  reader: Reader,
  wanted: Wanted,
  period: Period,
  required: Required,
  scope: Scope,
) {
  require Scope.of(a.components, reader, wanted.component, wanted.code) returns found
    and identical(found, scope)
  require scope.sees_alike(a, b)
  require report(a, reader, wanted, period, required) returns _,
    report(b, reader, wanted, period, required) returns _
  claim identical(
    report(a, reader, wanted, period, required),
    report(b, reader, wanted, period, required),
  )

  cohorts_agree(a, b, scope, wanted, period)
}

proof fn cohorts_agree(a: State, b: State, scope: Scope, wanted: Wanted, period: Period) {
  require scope.sees_alike(a, b)
  require cohorts_by_group(a, scope, wanted, period) returns _,
    cohorts_by_group(b, scope, wanted, period) returns _
  claim identical(
    cohorts_by_group(a, scope, wanted, period),
    cohorts_by_group(b, scope, wanted, period),
  )

  passes_agree(a, b, scope, wanted, period, a.vins_with_ledgers().size)
}

proof fn passes_agree(a: State, b: State, scope: Scope, wanted: Wanted, period: Period, done: Int) {
  require scope.sees_alike(a, b), 0 <= done <= a.vins_with_ledgers().size
  require cohorts_by_group.given(a, scope, wanted, period).reaches(done)
  require cohorts_by_group.given(b, scope, wanted, period).reaches(done)
  claim identical(
    cohorts_by_group.given(a, scope, wanted, period).after(done).cohorts,
    cohorts_by_group.given(b, scope, wanted, period).after(done).cohorts,
  )

  if done == 0 { return }
  passes_agree(a, b, scope, wanted, period, done - 1)
  vin = a.vins_with_ledgers()[done - 1]
  if a.ledgers.row(vin) is some(one) and b.ledgers.row(vin) is some(other) {
    prove identical(histories(one, scope, wanted), histories(other, scope, wanted))
  }
}
