part of comparison

pub proof fn depends_only_on_scope(
  a: State,
  b: State,
  reader: Reader,
  wanted: Wanted,
  required: Required,
  scope: Scope,
) {
  require Scope.of(a.components, reader, wanted.component, wanted.code) returns found
    and identical(found, scope)
  require scope.sees_alike(a, b)
  require report(a, reader, wanted, required) returns _,
    report(b, reader, wanted, required) returns _
  claim identical(report(a, reader, wanted, required), report(b, reader, wanted, required))

  cohorts_agree(a, b, scope, wanted)
}

proof fn cohorts_agree(a: State, b: State, scope: Scope, wanted: Wanted) {
  require scope.sees_alike(a, b)
  require cohorts_by_group(a, scope, wanted) returns _, cohorts_by_group(b, scope, wanted) returns _
  claim identical(cohorts_by_group(a, scope, wanted), cohorts_by_group(b, scope, wanted))

  prove every vin: names.Vin {
    if a.ledgers.row(vin) is some(one)
        and b.ledgers.row(vin) is some(other)
        and services(one, scope, wanted) returns in_a
        and services(other, scope, wanted) returns in_b {
      in_a == in_b
    }
  }

  prove every done in 0..a.vins_with_ledgers().size + 1 {
    identical(
      cohorts_by_group.given(a, scope, wanted).after(done).cohorts,
      cohorts_by_group.given(b, scope, wanted).after(done).cohorts,
    )
  }
}
