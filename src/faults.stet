// Lists the fleet's fault episodes by version and code, the commonest first.
import json { Json }
import server/http { Request }
import server/verbs { Verbs }
import ./access { Reader }
import ./episodes { Source }
import ./names { Code, Name, Version }
import ./paging { PageSize }
import ./scope { Scope }
import ./state { State, database }

pub fn add_routes(edit router: http.Router<Text>) { router.read("GET /faults", list) }

data Wanted is http.Query {
  version: Version?,
  component: Name?,
  code: Code?,
  skip: Size = 0,
  limit: PageSize = 100,
}

data Row {
  version: Version?,
  code: Code,
  component: Name?,
  vehicles: Int = 0,
  episodes: Int = 0,
  rated_episodes: Int = 0,
}

Row is Json { writes_null = true }

data FaultsReply is Json { faults: List<Row>, total: Int }

fn list(reader: Reader, request: Request, wanted: Wanted) -> FaultsReply {
  database.read(request, state => {
    scope = Scope.of(state, reader, wanted.component, wanted.code)
    var rows = tally(state, scope, wanted.version)
    rows.sort_by(row => (-row.episodes, row.code, row.version else ""))
    rest = rows[min(wanted.skip, rows.size)..]
    FaultsReply { faults: copy rest.first_items(wanted.limit), total: rows.size }
  })
}

fn tally(state: State, scope: Scope, only_version: Version?) -> List<Row> {
  var rows = Map<Source, Row>()
  for ledger in state.ledgers.all() {
    for (source, count) in scope.counts(ledger.value().episodes) {
      if only_version is not none and source.version != only_version { continue }
      edit row = rows.get_or_insert_by(source, () => empty_row(state, source))
      row.vehicles += 1
      row.episodes += count.episodes
      row.rated_episodes += count.rated
    }
  }

  rows.values()
}

fn empty_row(state: State, source: Source) -> Row {
  component = state.components.find(it => it.code, source.code).map(((name, _)) => name)
  Row { version: source.version, code: source.code, component }
}
