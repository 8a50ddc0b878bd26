// Lists the fleet's fault episodes by version and code, the commonest first.
part proofs/faults

import format { Flat }
import json { Json }
import server/http { Request }
import server/verbs { Verbs }
import ./access { Reader }
import ./episodes { Counts, Source }
import ./months { Period }
import ./names { Code, Name, Version }
import ./paging { PageSize }
import ./scope { Scope, visible_to }
import ./state { ComponentTable, State, database }

pub fn add_routes(edit router: http.Router<Text>) { router.read("GET /faults", list) }

pub data Wanted is http.Query {
  version: Version?,
  component: Name?,
  code: Code?,
  first_month: months.End,
  last_month: months.End,
  skip: Size = 0,
  limit: PageSize = 100,
}

pub data Row {
  version: Version?,
  code: Code,
  component: Name?,
  vehicles: Int = 0,
  episodes: Int = 0,
  rated_episodes: Int = 0,
}

Row is Json { writes_null = true }

pub type Percent = Decimal(1)

pub data RowWithShare is Json { row: Flat<Row>, version_episodes: Int, share_percent: Percent }

pub data FaultsReply is Json { faults: List<RowWithShare>, total: Int }

fn list(reader: Reader, request: Request, wanted: Wanted) -> FaultsReply {
  period = Period.asked(wanted.first_month, wanted.last_month)
  database.read(request, state => report(state, reader, wanted, period))
}

pub fn report(state: State, reader: Reader, wanted: Wanted, period: Period) -> FaultsReply {
  listed = Scope.of(state.components, reader, wanted.component, wanted.code)

  // A total over every code would tell a supplier about the faults that are hidden from it.
  visible = visible_to(state.components, reader)
  page_of(tally(state, visible, listed, wanted.version, period), wanted)
}

type Tally {
  rows: Map<(Version?, Code), Row> = Map(),
  // in every visible code, whether it's listed or not
  version_episodes: Map<Version?, Int> = Map(),
}

fn page_of(tallied: Tally, wanted: Wanted) -> FaultsReply {
  rows = tallied.rows.values().sorted_by(row => (-row.episodes, row.code, row.version else ""))
  rest = rows[min(wanted.skip, rows.size)..]
  faults = rest.first_items(wanted.limit).map(row => tallied.with_share(row))
  FaultsReply { faults, total: rows.size }
}

fn Tally.with_share(self, row: Row) -> RowWithShare {
  version_episodes = @version_episodes.get(row.version) else panic("a row's version has a total")
  share_percent = Percent.from_ratio(100 * row.episodes, version_episodes, :half_up)
    else panic("a version's total includes the row's episodes")
  RowWithShare { row: Flat(row), version_episodes, share_percent }
}

fn tally(
  state: State,
  visible: Scope,
  listed: Scope,
  only_version: Version?,
  period: Period,
) -> Tally {
  var tallied = Tally {}
  for vin in state.reporting_vins() {
    totals = state.ledgers.read(vin, ledger => totals_in(period, visible.counts(ledger.episodes)))
      else panic("it has a ledger")
    tallied.add_vehicle(totals, listed, only_version, state.components)
  }

  tallied
}

// One vehicle's episodes of one source.
data Total { source: Source, episodes: Int, rated: Int }

fn totals_in(period: Period, take by_source: List<Counts>) -> List<Total> {
  var totals = List<Total>()
  for (source, counts) in take by_source {
    episodes = counts.sum(it => if period.has(it.month) { it.episodes } else { 0 })
    rated = counts.sum(it => if period.has(it.month) { it.rated } else { 0 })
    if episodes > 0 { totals.push(Total { source, episodes, rated }) }
  }

  totals
}

fn Tally.add_vehicle(
  edit self,
  totals: [Total],
  listed: Scope,
  only_version: Version?,
  components: ComponentTable,
) {
  // A code with no version has a source for each suspect, and they share a row.
  var without_version = Set<Code>()
  for total in totals {
    source = total.source
    if only_version is not none and source.version != only_version { continue }
    @version_episodes.get_or_insert(source.version, 0) += total.episodes
    if not listed.has(source.code) { continue }

    edit row =
      @rows.get_or_insert_by((source.version, source.code), () => empty_row(components, source))
    if source.version is not none or without_version.add(source.code) { row.vehicles += 1 }
    row.episodes += total.episodes
    row.rated_episodes += total.rated
  }
}

fn empty_row(components: ComponentTable, source: Source) -> Row {
  component = components.find(it => it.code, source.code).map(((name, _)) => name)
  Row { version: source.version, code: source.code, component }
}
