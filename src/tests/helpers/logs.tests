// Helpers that build a vehicle's log, with times in hours.
import bytes
import /src/events { Event, Kind }
import /src/ledger { Ledger }
import /src/mileage { Doubt, Km, Odometer }
import /src/names { Version }

pub fn event(seq: Int, hour: Int, kind: Kind, km: Odometer? = none) -> Event {
  Event { seq, at: Moment.from_seconds(hour * 3600), kind, km }
}

pub fn assigned(ledger: Ledger, version: Version) -> Km {
  ledger.mileage.shares.get(:version(version)) else 0
}

pub fn uncertain(ledger: Ledger, reason: Doubt) -> Km {
  ledger.mileage.shares.get(:uncertain(reason)) else 0
}

// Returns the number of episodes, and how many of those are rated.
pub fn episodes_on(ledger: Ledger, version: Version?) -> (Int, Int) {
  counts = ledger.episodes.counts().filter(((source, _)) => source.version == version)
  (counts.sum(all => all.1.sum(it => it.episodes)), counts.sum(all => all.1.sum(it => it.rated)))
}

pub fn saved_size(ledger: Ledger) -> Int {
  var row = List<u8>()
  bytes.write_row(ledger, edit row)
  row.size
}
