// Reports where every kilometer went, for one vehicle or for the fleet.
import error
import json { Json }
import server/http { Request }
import server/verbs { Verbs }
import ./access { Engineer }
import ./mileage { Km, Mileage, Owner }
import ./names { Version, Vin }
import ./options
import ./state { database }
import ./timeline { Gap }

pub fn add_routes(edit router: http.Router<Text>) {
  router.read("GET /vehicles/:vin", show_vehicle)
  router.read("GET /fleet", show_fleet)
}

type Distance {
  total_km: Km = 0,
  assigned_km: Map<Version, Km> = Map(),
  uncertain_km: Map<Text, Km> = Map(),  // by reason
}
  claim @assigned_km.values().sum() + @uncertain_km.values().sum() == @total_km

Distance is Json

fn Distance.add(edit self, mileage: Mileage) {
  claim @total_km == old @total_km + mileage.odometer + mileage.wound_back

  shares = mileage.shares.entry_list()
  for at, share in shares {
    invariant @total_km == old @total_km + shares[..at].sum(it => it.value)

    @add_share(share.key, share.value)
  }
}

fn Distance.add_share(edit self, owner: Owner, km: Km) {
  claim @total_km == old @total_km + km

  match owner {
    :version(version) => @assigned_km.get_or_insert(version, 0) += km
    :uncertain(reason) => @uncertain_km.get_or_insert(reason.name, 0) += km
  }

  @total_km += km
}

data VehicleReply {
  model: Text,
  climate: Text,
  running: Version?,
  last_event_at: Moment?,
  last_seq: Int,
  missing: List<Gap>,
  distance: Distance,
}

VehicleReply is Json { writes_null = true }

fn show_vehicle(_: Engineer, request: Request, vin: Vin) -> VehicleReply {
  options.allow_only(request, [])
  database.read(request, state => {
    registered = error.found(state.vehicles.get(vin))
    ledger = state.ledger(vin)
    var distance = Distance {}
    distance.add(ledger.mileage)
    VehicleReply {
      model: registered.model,
      climate: registered.climate,
      running: ledger.running,
      last_event_at: ledger.last_at,
      last_seq: ledger.last_seq,
      missing: ledger.gaps,
      distance,
    }
  })
}

data FleetReply is Json {
  vehicles: Int,
  vehicles_missing_events: Int = 0,
  running: Map<Version, Int> = Map(),
  rollbacks_from: Map<Version, Int> = Map(),
  distance: Distance,
}

fn show_fleet(_: Engineer, request: Request) -> FleetReply {
  options.allow_only(request, [])
  database.read(request, state => {
    var fleet = FleetReply { vehicles: state.vehicles.size(), distance: Distance {} }
    for row in state.ledgers.all() {
      ledger = row.value()
      fleet.distance.add(ledger.mileage)
      if not ledger.gaps.is_empty() { fleet.vehicles_missing_events += 1 }
      if ledger.running is some(version) { fleet.running.increment(version) }
      for version, count in ledger.rollbacks_from {
        fleet.rollbacks_from.get_or_insert(version, 0) += count
      }
    }

    fleet
  })
}
