// The fault codes that a report covers. Reports can only read episodes through a scope.
import error
import ./access { Reader }
import ./episodes { Count, Episodes, Source }
import ./names { Code, Name }
import ./state { State }

// `codes` is none for every code, including those of no component.
pub type Scope { codes: Set<Code>? }

pub fn Scope.has(self, code: Code) -> Bool {
  codes = @codes else return true
  codes.has(code)
}

spec fn supplies(state: State, supplier: Text, code: Code) -> Bool {
  any name: Name {
    state.components.row(name) is some(row) and row.supplier == supplier and row.codes.has(code)
  }
}

// All that the reader may see, narrowed to a component or a code if they ask for one. A supplier
// gets the same refusal for another's as for one that doesn't exist.
pub fn Scope.of(state: State, reader: Reader, component: Name?, code: Code?) -> Scope {
  claim if succeeds and reader.supplier is some(supplier) {
    every shown: Code { not result.has(shown) or supplies(state, supplier, shown) }
  }

  var scope = visible_to(state, reader)
  if component is some(name) {
    found = error.found(state.components.get(name))
    if not reader.may_see(found) { fail error.not_found() }
    scope = Scope { codes: found.codes }
  }

  wanted = code else return scope
  if not scope.has(wanted) { fail error.not_found() }
  Scope { codes: Set.of([wanted]) }
}

fn visible_to(state: State, reader: Reader) -> Scope {
  claim every code: Code {
    result.has(code)
      == if reader.supplier is some(name) { supplies(state, name, code) } else { true }
  }

  supplier = reader.supplier else return Scope { codes: none }
  components = state.components.all().to_list()
  var codes = Set<Code>()
  for at, (_, component) in components {
    invariant every code in codes { supplies(state, supplier, code) }
    invariant every i in 0..at {
      components[i].1.supplier != supplier
        or every code in components[i].1.codes { codes.has(code) }
    }

    if reader.may_see(component) { codes.add_all(component.codes) }
  }

  Scope { codes }
}

pub fn Scope.counts(self, episodes: Episodes) -> List<(Source, Count)> {
  claim every entry in result { @has(entry.0.code) }

  episodes.counts().filter(((source, _)) => @has(source.code))
}
