// The fault codes that a report covers. Reports can only read episodes through a scope.
import error
import ./access { Reader }
import ./episodes { Counts, Episodes }
import ./names { Code, Name, Vin }
import ./state { ComponentTable, State }

// `codes` is none for every code, including those of no component.
pub type Scope { codes: Set<Code>? }

pub fn Scope.has(self, code: Code) -> Bool {
  codes = @codes else return true
  codes.has(code)
}

pub spec fn supplies(components: ComponentTable, supplier: Text, code: Code) -> Bool {
  any name: Name {
    components.row(name) is some(row) and row.supplier == supplier and row.codes.has(code)
  }
}

// All that the reader may see, narrowed to a component or a code if they ask for one. A supplier
// gets the same refusal for another's as for one that doesn't exist.
pub fn Scope.of(
  components: ComponentTable,
  reader: Reader,
  component: Name?,
  code: Code?,
) -> Scope {
  claim if succeeds and reader.supplier is some(supplier) {
    every shown: Code {
      not result.has(shown) or supplies(components, supplier, shown)
    }
  }

  var scope = visible_to(components, reader)
  if component is some(name) {
    found = error.found(components.get(name))
    if not reader.may_see(found) { fail error.not_found() }
    scope = Scope { codes: found.codes }
  }

  wanted = code else return scope
  if not scope.has(wanted) { fail error.not_found() }
  Scope { codes: Set.of([wanted]) }
}

pub fn visible_to(components: ComponentTable, reader: Reader) -> Scope {
  claim every code: Code {
    result.has(code)
      == if reader.supplier is some(name) { supplies(components, name, code) } else { true }
  }

  supplier = reader.supplier else return Scope { codes: none }
  rows = components.all().to_list()
  var codes = Set<Code>()
  for at, (_, component) in rows {
    invariant every code in codes { supplies(components, supplier, code) }
    invariant every i in 0..at {
      rows[i].1.supplier != supplier or every code in rows[i].1.codes { codes.has(code) }
    }

    if reader.may_see(component) { codes.add_all(component.codes) }
  }

  Scope { codes }
}

pub fn Scope.counts(self, episodes: Episodes) -> List<Counts> {
  claim every entry in result { @has(entry.0.code) }
  claim identical(result, @shown(episodes))

  episodes.counts().filter(((source, _)) => @has(source.code))
}

pub spec fn Scope.shown(self, episodes: Episodes) -> [Counts] {
  episodes.all_counts().filter(((source, _)) => @has(source.code))
}

// Whether two states have the same components, vehicles and totals, but for episodes out of scope.
pub spec fn Scope.sees_alike(self, a: State, b: State) -> Bool {
  identical(a.components, b.components)
    and identical(a.vehicles, b.vehicles)
    and identical(a.vins_with_ledgers(), b.vins_with_ledgers())
    and every vin: Vin {
      if a.ledgers.row(vin) is some(one) and b.ledgers.row(vin) is some(other) {
        one.has_same_driving(other) and identical(@shown(one.episodes), @shown(other.episodes))
      }
    }
}
