// Lists the fleet's fault episodes by version and code, the commonest first.
part proofs/faults

import json { Json }
import server/http { Request }
import server/verbs { Verbs }
import ./access { Reader }
import ./episodes { Count, Source }
import ./names { Code, Name, Version }
import ./paging { PageSize }
import ./scope { Scope }
import ./state { ComponentTable, State, database }

pub fn add_routes(edit router: http.Router<Text>) { router.read("GET /faults", list) }

pub data Wanted is http.Query {
  version: Version?,
  component: Name?,
  code: Code?,
  skip: Size = 0,
  limit: PageSize = 100,
}

pub data Row {
  version: Version?,
  code: Code,
  component: Name?,
  vehicles: Int = 0,
  episodes: Int = 0,
  rated_episodes: Int = 0,
}

Row is Json { writes_null = true }

pub data FaultsReply is Json { faults: List<Row>, total: Int }

fn list(reader: Reader, request: Request, wanted: Wanted) -> FaultsReply {
  database.read(request, state => report(state, reader, wanted))
}

pub fn report(state: State, reader: Reader, wanted: Wanted) -> FaultsReply {
  scope = Scope.of(state.components, reader, wanted.component, wanted.code)
  page_of(tally(state, scope, wanted.version), wanted)
}

type Tally = Map<(Version?, Code), Row>

fn page_of(tallied: Tally, wanted: Wanted) -> FaultsReply {
  rows = tallied.values().sorted_by(row => (-row.episodes, row.code, row.version else ""))
  rest = rows[min(wanted.skip, rows.size)..]
  FaultsReply { faults: copy rest.first_items(wanted.limit), total: rows.size }
}

fn tally(state: State, scope: Scope, only_version: Version?) -> Tally {
  var rows: Tally = Map()
  for vin in state.reporting_vins() {
    counts =
      state.ledgers.read(vin, ledger => scope.counts(ledger.episodes)) else panic("it has a ledger")
    add_vehicle(edit rows, counts, only_version, state.components)
  }

  rows
}

fn add_vehicle(
  edit rows: Tally,
  counts: [(Source, Count)],
  only_version: Version?,
  components: ComponentTable,
) {
  // A code with no version has a source for each suspect, and they share a row.
  var without_version = Set<Code>()
  for (source, count) in counts {
    if only_version is not none and source.version != only_version { continue }
    edit row =
      rows.get_or_insert_by((source.version, source.code), () => empty_row(components, source))
    if source.version is not none or without_version.add(source.code) { row.vehicles += 1 }
    row.episodes += count.episodes
    row.rated_episodes += count.rated
  }
}

fn empty_row(components: ComponentTable, source: Source) -> Row {
  component = components.find(it => it.code, source.code).map(((name, _)) => name)
  Row { version: source.version, code: source.code, component }
}
