// Lists the fleet's fault episodes by version and code, the commonest first.
part proofs/faults

import format { Flat }
import json { Json }
import server/http { Later, Request }
import server/verbs { Verbs }
import ./access { Reader }
import ./episodes { Counts, Source }
import ./months { Period }
import ./names { Code, Name, Version, Vin }
import ./options
import ./paging { PageSize }
import ./scope { Scope, visible_to }
import ./state { ComponentTable, State, database }

pub fn add_routes(edit router: http.Router<Text>) { router.read("GET /faults", list) }

pub data Wanted is http.Query {
  version: Version?,
  component: Name?,
  code: Code?,
  first_month: months.End,
  last_month: months.End,
  skip: Size = 0,
  limit: PageSize = 100,
}

pub data Row {
  version: Version?,
  code: Code,
  component: Name?,
  vehicles: Int = 0,
  episodes: Int = 0,
  rated_episodes: Int = 0,
}

Row is Json { writes_null = true }

pub type Percent = Decimal(1)

pub data RowWithShare is Json { row: Flat<Row>, version_episodes: Int, share_percent: Percent }

// Whether its share is the nearest tenth of a percent, or the higher of two that are as near.
spec fn RowWithShare.is_rounded_half_up(self) -> Bool {
  excess = @share_percent.units * @version_episodes - 1000 * @row.value.episodes
  -@version_episodes < 2 * excess <= @version_episodes
}

pub data FaultsReply is Json { faults: List<RowWithShare>, total: Int }

fn list(reader: Reader, request: Request, sent: Later<Wanted>) -> FaultsReply {
  wanted = options.read(request, sent, ignored: ["match"])
  period = Period.asked(wanted.first_month, wanted.last_month)
  database.read(request, state => report(state, reader, wanted, period))
}

pub fn report(state: State, reader: Reader, wanted: Wanted, period: Period) -> FaultsReply {
  scope = Scope.of(state.components, reader, wanted.component, wanted.code)
  rows = in_order(tally(state, scope, wanted.version, period))
  page = rows[min(wanted.skip, rows.size)..].first_items(wanted.limit)
  by_version = if wanted.component is none and wanted.code is none {
    sum_rows(rows, page)  // They have all the reader's codes, which saves a second pass.
  } else {
    // A total over every code would tell a supplier about the faults that are hidden from it.
    sum_fleet(state, visible_to(state.components, reader), period, page)
  }

  FaultsReply { faults: with_shares(page, by_version), total: rows.size }
}

// The episodes of just the versions on a page, since the fleet's may not all fit in memory.
type ByVersion = Map<Version?, Int>

fn zeros_for(page: [Row]) -> ByVersion { Map.of(page, row => (row.version, 0)) }

spec fn episodes_on(version: Version?, rows: [Row]) -> Int {
  rows.sum(row => if row.version == version { row.episodes } else { 0 })
}

fn sum_rows(rows: [Row], page: [Row]) -> ByVersion {
  claim every row in page {
    result.get(row.version) is some(sum) and sum == episodes_on(row.version, rows)
  }

  var sums = zeros_for(page)
  for at, row in rows {
    invariant every shown in page {
      sums.get(shown.version) is some(sum) and sum == episodes_on(shown.version, rows[..at])
    }

    if edit sums.get(row.version) is some(sum) { sum += row.episodes }
  }

  sums
}

fn sum_fleet(state: State, scope: Scope, period: Period, page: [Row]) -> ByVersion {
  var sums = zeros_for(page)
  for vin in state.reporting_vins() { add_totals(edit sums, totals_of(state, vin, scope, period)) }
  sums
}

fn add_totals(edit sums: ByVersion, totals: [Total]) {
  for total in totals {
    if edit sums.get(total.source.version) is some(sum) { sum += total.episodes }
  }
}

fn with_shares(page: [Row], by_version: ByVersion) -> List<RowWithShare> {
  claim every shown in result {
    if 0 < shown.row.value.episodes <= shown.version_episodes { shown.is_rounded_half_up() }
  }

  page.map(row => {
    version_episodes = by_version.get(row.version) else panic("a row's version has a total")
    share_percent = Percent.from_ratio(100 * row.episodes, version_episodes, :half_up)
      else panic("a version's total includes the row's episodes")
    RowWithShare { row: Flat(row), version_episodes, share_percent }
  })
}

type Tally = Map<(Version?, Code), Row>

fn in_order(tallied: Tally) -> List<Row> {
  tallied.values().sorted_by(row => (-row.episodes, row.code, row.version else ""))
}

fn tally(state: State, scope: Scope, only_version: Version?, period: Period) -> Tally {
  var rows: Tally = Map()
  for vin in state.reporting_vins() {
    add_vehicle(edit rows, totals_of(state, vin, scope, period), only_version, state.components)
  }

  rows
}

// One vehicle's episodes of one source.
data Total { source: Source, episodes: Int, rated: Int }

fn totals_of(state: State, vin: Vin, scope: Scope, period: Period) -> List<Total> {
  state.ledgers.read(vin, ledger => totals_in(period, scope.counts(ledger.episodes)))
    else panic("it has a ledger")
}

fn totals_in(period: Period, take by_source: List<Counts>) -> List<Total> {
  var totals = List<Total>()
  for (source, counts) in take by_source {
    episodes = counts.sum(it => if period.has(it.month) { it.episodes } else { 0 })
    rated = counts.sum(it => if period.has(it.month) { it.rated } else { 0 })
    if episodes > 0 { totals.push(Total { source, episodes, rated }) }
  }

  totals
}

fn add_vehicle(
  edit rows: Tally,
  totals: [Total],
  only_version: Version?,
  components: ComponentTable,
) {
  // A code with no version has a source for each suspect, and they share a row.
  var without_version = Set<Code>()
  for total in totals {
    source = total.source
    if only_version is not none and source.version != only_version { continue }
    edit row =
      rows.get_or_insert_by((source.version, source.code), () => empty_row(components, source))
    if source.version is not none or without_version.add(source.code) { row.vehicles += 1 }
    row.episodes += total.episodes
    row.rated_episodes += total.rated
  }
}

fn empty_row(components: ComponentTable, source: Source) -> Row {
  component = components.find(it => it.code, source.code).map(((name, _)) => name)
  Row { version: source.version, code: source.code, component }
}
