// Lists the fleet's fault episodes by version and code, the commonest first.
part proofs/faults

import json { Json }
import server/http { Request }
import server/verbs { Verbs }
import ./access { Reader }
import ./episodes { Counts, Source }
import ./months { Period }
import ./names { Code, Name, Version }
import ./paging { PageSize }
import ./scope { Scope }
import ./state { ComponentTable, State, database }

pub fn add_routes(edit router: http.Router<Text>) { router.read("GET /faults", list) }

pub data Wanted is http.Query {
  version: Version?,
  component: Name?,
  code: Code?,
  first_month: months.End,
  last_month: months.End,
  skip: Size = 0,
  limit: PageSize = 100,
}

pub data Row {
  version: Version?,
  code: Code,
  component: Name?,
  vehicles: Int = 0,
  episodes: Int = 0,
  rated_episodes: Int = 0,
}

Row is Json { writes_null = true }

pub data FaultsReply is Json { faults: List<Row>, total: Int }

fn list(reader: Reader, request: Request, wanted: Wanted) -> FaultsReply {
  period = Period.asked(wanted.first_month, wanted.last_month)
  database.read(request, state => report(state, reader, wanted, period))
}

pub fn report(state: State, reader: Reader, wanted: Wanted, period: Period) -> FaultsReply {
  scope = Scope.of(state.components, reader, wanted.component, wanted.code)
  page_of(tally(state, scope, wanted.version, period), wanted)
}

type Tally = Map<(Version?, Code), Row>

fn page_of(tallied: Tally, wanted: Wanted) -> FaultsReply {
  rows = tallied.values().sorted_by(row => (-row.episodes, row.code, row.version else ""))
  rest = rows[min(wanted.skip, rows.size)..]
  FaultsReply { faults: copy rest.first_items(wanted.limit), total: rows.size }
}

fn tally(state: State, scope: Scope, only_version: Version?, period: Period) -> Tally {
  var rows: Tally = Map()
  for vin in state.reporting_vins() {
    totals = state.ledgers.read(vin, ledger => totals_in(period, scope.counts(ledger.episodes)))
      else panic("it has a ledger")
    add_vehicle(edit rows, totals, only_version, state.components)
  }

  rows
}

// One vehicle's episodes of one source.
data Total { source: Source, episodes: Int, rated: Int }

fn totals_in(period: Period, take by_source: List<Counts>) -> List<Total> {
  var totals = List<Total>()
  for (source, counts) in take by_source {
    episodes = counts.sum(it => if period.has(it.month) { it.episodes } else { 0 })
    rated = counts.sum(it => if period.has(it.month) { it.rated } else { 0 })
    if episodes > 0 { totals.push(Total { source, episodes, rated }) }
  }

  totals
}

fn add_vehicle(
  edit rows: Tally,
  totals: [Total],
  only_version: Version?,
  components: ComponentTable,
) {
  // A code with no version has a source for each suspect, and they share a row.
  var without_version = Set<Code>()
  for total in totals {
    source = total.source
    if only_version is not none and source.version != only_version { continue }
    edit row =
      rows.get_or_insert_by((source.version, source.code), () => empty_row(components, source))
    if source.version is not none or without_version.add(source.code) { row.vehicles += 1 }
    row.episodes += total.episodes
    row.rated_episodes += total.rated
  }
}

fn empty_row(components: ComponentTable, source: Source) -> Row {
  component = components.find(it => it.code, source.code).map(((name, _)) => name)
  Row { version: source.version, code: source.code, component }
}
