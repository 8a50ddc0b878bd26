// A vehicle's log, which it adds to in any order, and which engineers can read.
part proofs/uploads

import error
import format
import json { Json }
import server/http { Later, Request, Response }
import server/verbs { Verbs }
import ./access { Engineer, Vehicle }
import ./events { Event, Kind, Seq }
import ./ledger { Ledger }
import ./mileage { Odometer }
import ./names { Code, Version, Vin }
import ./options
import ./paging { Page }
import ./state { State, are_filed_by_number, database, ledger_matches_log, saved_log }
import ./timeline { Gap }

pub fn add_routes(edit router: http.Router<Text>) {
  router.with(http.Options { max_body: 1 << 20 }, group => {
    group.write("POST /vehicles/:vin/events", upload)
  })

  router.read("GET /vehicles/:vin/events", list)
}

data OfVersion { version: Version }
data OfCode { code: Code }

type KindJson = odometer | install(OfVersion) | rollback(OfVersion) | fault(OfCode)
KindJson is Json { tag = :member("type") }

data EventJson is Json { seq: Seq, at: Moment, kind: format.Flat<KindJson>, km: Odometer? }
  where km is not none or kind.value is not :odometer, "needs km, since it's an odometer reading"

fn EventJson.event(self) -> Event {
  kind: Kind = match @kind.value {
    :odometer => :odometer
    :install(of) => :install(of.version)
    :rollback(of) => :rollback(of.version)
    :fault(of) => :fault(of.code)
  }

  Event { seq: @seq, at: @at, kind, km: @km }
}

fn EventJson.of(event: Event) -> EventJson {
  kind: KindJson = match event.kind {
    :odometer => :odometer
    :install(version) => :install(OfVersion { version })
    :rollback(version) => :rollback(OfVersion { version })
    :fault(code) => :fault(OfCode { code })
  }

  EventJson { seq: event.seq, at: event.at, kind: format.Flat(kind), km: event.km }
}

type Batch = List<EventJson> where 1 <= it.size <= 1000, "must have 1 to 1000 events"
data Upload is Json { events: Batch }

// `missing` tells the vehicle what to send again.
data Receipt is Json { added: Int, repeated: Int, last_seq: Int, missing: List<Gap> }

// Each upload saves the whole ledger while other writers wait, so one broken vehicle could
// otherwise slow the fleet.
const max_ledger_entries = 10_000

fn upload(vehicle: Vehicle, request: Request, sent: Upload) -> Response {
  events = sent.events.map(it => it.event())
  database.write(request, vehicle.caller, (state, tx) => {
    if events.first_where(event => not is_believable(event.at, tx.now)) is some(event) {
      fail error.bad_request("Event {event.seq} is before 2001 or in the future.", code: "bad_time")
    }

    http.json_of(200, save(edit state, vehicle.vin, events))
  })
}

fn save(edit state: State, vin: Vin, events: [Event]) -> Receipt {
  claim if succeeds and (old state).totals_match_logs() { state.totals_match_logs() }

  added = add_to_log(edit state, vin, events)
  spec logged = state
  ledger = ledger_after(state, vin, added)
  if ledger.entry_count() > max_ledger_entries {
    fail error.conflict("The log has too many gaps, versions and codes.", code: "over_quota")
  }

  if not added.is_empty() { state.ledgers.put(vin, ledger) }
  proof if (old state).totals_match_logs() {
    upload_keeps_totals(old state, logged, state, vin, added, ledger)
  }

  Receipt {
    added: added.size,
    repeated: events.size - added.size,
    last_seq: ledger.last_seq,
    missing: ledger.gaps,
  }
}

// A clock that has lost power starts again in 1970, 1980 or 2000.
const start_of_2001 = Moment.from_seconds(978_307_200)

fn is_believable(at: Moment, now: Moment) -> Bool { start_of_2001 <= at <= now + 1h }

// Returns the events that the log didn't have yet.
fn add_to_log(edit state: State, vin: Vin, events: [Event]) -> List<Event> {
  claim if succeeds {
    every event in events { state.events.row((vin, event.seq)) == some(event) }
  }

  claim every key: (Vin, Int) {
    (old state).events.row(key) is none or state.events.row(key) == (old state).events.row(key)
  }

  claim if succeeds { has_gained(state, old state, vin, result) }

  var added = List<Event>()
  for event in events {
    match state.events.get((vin, event.seq)) {
      none => {
        state.events.insert((vin, event.seq), event)
        added.push(event)
      }
      some(stored) => if stored != event {
        fail error.conflict("Another event already has number {event.seq}.", code: "seq_reused")
      }
    }
  }

  added
}

// Only a late event makes this read the whole log, which must have `added` in it already.
fn ledger_after(state: State, vin: Vin, added: [Event]) -> Ledger {
  claim is_ledger_after(result, state, vin, added)

  var ledger = state.ledger(vin)
  if not ledger.can_append(added) { return state.recounted(vin) }
  ledger.append(added)
  ledger
}

data EventsReply { events: List<EventJson>, next: Text? }
EventsReply is Json { writes_null = true }

fn list(_: Engineer, request: Request, vin: Vin, sent: Later<Page>) -> EventsReply {
  wanted = options.read(request, sent)
  database.read(request, state => {
    if not state.vehicles.has(vin) { fail error.not_found() }
    log = state.events.all().under(vin)
    page = log.page(wanted.from, wanted.limit, (_, event) => EventJson.of(event))
    EventsReply { events: page.items, next: page.next }
  })
}
