// What one vehicle did on one version, and in which months.
import ./episodes { Count, Counts, Source }
import ./ledger { Ledger }
import ./mileage { Km }
import ./months { Month, Period }
import ./names { Version }
import ./rates { VehicleNumber }
import ./verdict { Service }

// This counts once, in full, in any period that touches its months. Only a gap's has several.
data Entry { months: Period, km: Km = 0, rated: Int = 0, unrated: Int = 0, unseen: Int = 0 }

pub type History { entries: List<Entry> }

pub fn History.of(version: Version, ledger: Ledger, by_source: [Counts]) -> History {
  var entries = List<Entry>()
  for part in ledger.mileage.months_on(version) {
    entries.push(Entry { months: Period.just(part.month), km: part.km })
  }

  for unseen in ledger.unseen {
    if unseen.version == version {
      entries.push(Entry { months: unseen.months(), unseen: unseen.faults })
    }
  }

  for (source, counts) in by_source {
    if source.version == some(version) {
      for count in counts {
        unrated = count.episodes - count.rated
        entries.push(Entry { months: Period.just(count.month), rated: count.rated, unrated })
      }
    }

    // These came after a gap, and are the version's unless that hides an install or a rollback.
    if source.suspect == some(version) {
      for count in counts {
        entries.push(Entry { months: Period.just(count.month), unseen: count.episodes })
      }
    }
  }

  History { entries }
}

// Returns none if the vehicle has nothing to show for the period.
pub fn History.service_in(self, period: Period) -> Service? {
  total = @total_in(period)
  has_run = not @entries.is_empty() and @entries.all(it => it.months.touches(period))
  if has_run or total != blank { total } else { none }
}

// Returns each month of the period in which the vehicle has something to show.
pub fn History.by_month(self, period: Period, vehicle: VehicleNumber) -> List<(Month, Service)> {
  var first = period.last, last = period.first
  for entry in @entries {
    first = min(first, entry.months.first)
    last = max(last, entry.months.last)
  }

  var services = List<(Month, Service)>()
  for month in max(first, period.first)..=min(last, period.last) {
    total = @total_in(Period.just(month))
    if total != blank { services.push((month, Service { ..total, vehicle })) }
  }

  services
}

const blank = Service { km: 0, rated: 0, unrated: 0, unseen: 0 }

fn History.total_in(self, period: Period) -> Service {
  var total = blank
  for entry in @entries {
    if not entry.months.touches(period) { continue }
    total.km += entry.km
    total.rated += entry.rated
    total.unrated += entry.unrated
    total.unseen += entry.unseen
    if entry.months.first < period.first { total.carried += entry.unseen }
  }

  total
}
