// What one vehicle did on one version, and in which months.
import ./episodes { Count, Counts, Source }
import ./ledger { Ledger }
import ./mileage { Km }
import ./months { Month, Period }
import ./names { Version }
import ./samples { VehicleNumber }
import ./verdict { Figures, no_figures }

// This counts once, in full, in any period that touches its months. Only a gap's has several.
data Entry {
  months: Period,
  km: Km = 0,
  rated: Int = 0,
  unrated: Int = 0,
  possibly_missing: Int = 0,
}

pub type History { entries: List<Entry> }

spec fn History.km_in(self, period: Period) -> Km {
  @entries.sum(it => if it.months.touches(period) { it.km } else { 0 })
}

spec fn History.sum_in(self, period: Period, amount: fn(Entry) -> Int) -> Int {
  @entries.sum(it => if it.months.touches(period) { amount(it) } else { 0 })
}

spec fn History.adds_up_to(self, figures: Figures, period: Period) -> Bool {
  figures.km == @km_in(period)
    and figures.rated == @sum_in(period, it => it.rated)
    and figures.unrated == @sum_in(period, it => it.unrated)
    and figures.possibly_missing == @sum_in(period, it => it.possibly_missing)
}

spec fn counted_in(
  period: Period,
  by_source: [Counts],
  is_wanted: fn(Source) -> Bool,
  amount: fn(Count) -> Int,
) -> Int {
  by_source.sum(((source, counts)) => {
    if is_wanted(source) {
      counts.sum(it => if period.has(it.month) { amount(it) } else { 0 })
    } else {
      0
    }
  })
}

pub fn History.of(version: Version, ledger: Ledger, by_source: [Counts]) -> History {
  // All the version's distance, episodes and missing events in a period reach it, and no others.
  claim every period: Period {
    result.km_in(period)
      == ledger.mileage.months_on(version).sum(it => if period.has(it.month) { it.km } else { 0 })
  }

  claim every period: Period {
    result.sum_in(period, it => it.rated)
      == counted_in(period, by_source, it => it.version == some(version), it => it.rated)
  }

  claim every period: Period {
    result.sum_in(period, it => it.unrated) == counted_in(
      period,
      by_source,
      it => it.version == some(version),
      it => it.episodes - it.rated,
    )
  }

  claim every period: Period {
    result.sum_in(period, it => it.possibly_missing)
      == ledger.possibly_missing.sum(
        it => if it.version == version and it.months().touches(period) { it.faults } else { 0 }
      ) + counted_in(period, by_source, it => it.suspect == some(version), it => it.episodes)
  }

  var entries = List<Entry>()
  for part in ledger.mileage.months_on(version) {
    entries.push(Entry { months: Period.just(part.month), km: part.km })
  }

  for possibly_missing in ledger.possibly_missing {
    if possibly_missing.version == version {
      entries.push(Entry {
        months: possibly_missing.months(),
        possibly_missing: possibly_missing.faults,
      })
    }
  }

  var history = History { entries }
  for (source, counts) in by_source { history.add_episodes(version, source, counts) }

  history
}

fn History.add_episodes(edit self, version: Version, source: Source, counts: [Count]) {
  claim every period: Period { @has_gained(old self, [(source, counts)], version, period) }

  // A suspect's episodes came after a gap, and are its own unless that hides an install or a
  // rollback.
  (is_own, is_suspected) = (source.version == some(version), source.suspect == some(version))
  if not is_own and not is_suspected { return }
  for at, count in counts {
    invariant every period: Period {
      @has_gained(old self, [(source, counts[..at])], version, period)
    }

    @entries.push(Entry {
      months: Period.just(count.month),
      rated: if is_own { count.rated } else { 0 },
      unrated: if is_own { count.episodes - count.rated } else { 0 },
      possibly_missing: if is_suspected { count.episodes } else { 0 },
    })
  }
}

spec fn History.has_gained(
  self,
  before: History,
  by_source: [Counts],
  version: Version,
  period: Period,
) -> Bool {
  @km_in(period) == before.km_in(period)
    and @sum_in(period, it => it.rated)
      == before.sum_in(period, it => it.rated)
        + counted_in(period, by_source, it => it.version == some(version), it => it.rated)
    and @sum_in(period, it => it.unrated)
      == before.sum_in(period, it => it.unrated) + counted_in(
        period,
        by_source,
        it => it.version == some(version),
        it => it.episodes - it.rated,
      )
    and @sum_in(period, it => it.possibly_missing)
      == before.sum_in(period, it => it.possibly_missing)
        + counted_in(period, by_source, it => it.suspect == some(version), it => it.episodes)
}

// Returns none if the vehicle has nothing to show for the period.
pub fn History.figures_in(self, period: Period) -> Figures? {
  claim @adds_up_to(result else no_figures, period)

  total = @total_in(period)
  has_run = not @entries.is_empty() and @entries.all(it => it.months.touches(period))
  if has_run or total != no_figures { total } else { none }
}

// Returns each month of the period in which the vehicle has something to show.
pub fn History.by_month(self, period: Period, vehicle: VehicleNumber) -> List<(Month, Figures)> {
  claim every (month, figures) in result {
    period.has(month)
      and @adds_up_to(figures, Period.just(month))
      and figures.vehicle == some(vehicle)
  }

  claim every month: Month {
    if period.has(month) and not @adds_up_to(no_figures, Period.just(month)) {
      result.any(it => it.0 == month)
    }
  }

  var first = period.last, last = period.first
  for at, entry in @entries {
    invariant every done in @entries[..at] {
      first <= done.months.first and done.months.last <= last
    }

    first = min(first, entry.months.first)
    last = max(last, entry.months.last)
  }

  var monthly = List<(Month, Figures)>()
  for month in max(first, period.first)..min(last, period.last) + 1 {
    invariant every done: Month {
      if max(first, period.first) <= done < month
          and not @adds_up_to(no_figures, Period.just(done)) {
        monthly.any(it => it.0 == done)
      }
    }

    total = @total_in(Period.just(month))
    if total != no_figures { monthly.push((month, Figures { ..total, vehicle })) }
  }

  monthly
}

fn History.total_in(self, period: Period) -> Figures {
  claim @adds_up_to(result, period)

  var total = no_figures
  for entry in @entries {
    if not entry.months.touches(period) { continue }
    total.km += entry.km
    total.rated += entry.rated
    total.unrated += entry.unrated
    total.possibly_missing += entry.possibly_missing
    if entry.months.first < period.first { total.carried += entry.possibly_missing }
  }

  total
}
