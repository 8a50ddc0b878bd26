// Groups one vehicle's fault reports into episodes, and counts those for each version and code.
part proofs/episodes

import server/store
import ./names { Code, Version }

// This runs from an episode's first report. If each report extended it, a version that failed on
// every trip would have one episode, and would beat a version that failed once a week.
const episode_length = 24h

// The version is none if it isn't known what was installed. The suspect is then the last version
// that was known, if there was one.
pub data Source { version: Version?, code: Code, suspect: Version? = none }

spec fn Source.is_on(self, owner: Version?) -> Bool { owner is not none and @version == owner }

// An episode is rated if it began in distance that's assigned to its version. Only those enter a
// rate, so that faults and distance cover the same driving.
pub data Count { episodes: Int = 0, rated: Int = 0 }

data Series { count: Count, latest_began: Moment }

pub type Episodes {
  series: Map<Source, Series> = Map(),
  since_reading: Map<Source, Int> = Map(),  // how many began in the open stretch
  in_last_rise: Map<Source, Int> = Map(),   // how many were rated by the odometer's latest movement
}

pub Episodes is store.Row { removed = ["in_open_stretch"] }

pub fn Episodes.new() -> Episodes { Episodes {} }

pub spec fn Episodes.total(self, source: Source) -> Int {
  @series.get(source)?.count.episodes else 0
}

pub spec fn Episodes.covers(self, source: Source, at: Moment) -> Bool {
  @series.get(source) is some(series) and at - series.latest_began < 24h
}

spec fn Episodes.count(self, source: Source) -> Count { @series.get(source)?.count else Count {} }

spec fn Episodes.open_count(self, source: Source) -> Int { @since_reading.get(source) else 0 }

spec fn Episodes.rise_count(self, source: Source) -> Int { @in_last_rise.get(source) else 0 }

// A report changes nothing if it's part of an episode. Otherwise it begins one, which is unrated.
pub spec fn Episodes.is_after_report(self, before: Episodes, source: Source, at: Moment) -> Bool {
  opaque
  if before.covers(source, at) { return identical(self, before) }
  sources = before.series.keys()
  identical(@series.keys(), if before.series.has(source) { sources } else { sources + [source] })
    and @open_count(source) == before.open_count(source) + 1
    and identical(@in_last_rise, before.in_last_rise)
    and @series.get(source)?.latest_began == some(at)
    and @count(source).episodes == before.count(source).episodes + 1
    and @count(source).rated == before.count(source).rated
    and every other: Source {
      other == source
        or (@series.get(other) == before.series.get(other)
          and @open_count(other) == before.open_count(other))
    }
}

// The episodes that began in the stretch become rated if it went to their version, and no others
// do.
pub spec fn Episodes.is_after_closing(
  self,
  before: Episodes,
  owner: Version?,
  has_moved: Bool,
) -> Bool {
  opaque
  identical(@series.keys(), before.series.keys())
    and @since_reading.is_empty()
    and every source: Source {
      gained = if source.is_on(owner) { before.open_count(source) } else { 0 }
      has_more_rated(before.series.get(source), @series.get(source), gained)
        and @rise_count(source) == (if has_moved { gained } else { before.rise_count(source) })
    }
}

pub spec fn Episodes.is_after_unrating(self, before: Episodes) -> Bool {
  opaque
  identical(@series.keys(), before.series.keys())
    and identical(@since_reading, before.since_reading)
    and @in_last_rise.is_empty()
    and every source: Source {
      has_more_rated(before.series.get(source), @series.get(source), -before.rise_count(source))
    }
}

spec fn has_more_rated(before: Series?, after: Series?, gained: Int) -> Bool {
  match (before, after) {
    (some(was), some(now)) => now.count.rated == was.count.rated + gained
      and now.count.episodes == was.count.episodes
      and now.latest_began == was.latest_began
    (none, none) => true
    else => false
  }
}

// Reports have to come in order of time.
pub fn Episodes.report(edit self, source: Source, at: Moment) {
  claim @total(source)
    == (old self).total(source) + if (old self).covers(source, at) { 0 } else { 1 }
  claim every other: Source { other == source or @total(other) == (old self).total(other) }
  claim @is_after_report(old self, source, at)

  earlier = @series.get(source)
  if earlier is some(series) and at - series.latest_began < episode_length { return }

  var count = earlier?.count else Count {}
  count.episodes += 1
  @series[source] = Series { count, latest_began: at }
  @since_reading.get_or_insert(source, 0) += 1
}

// `owner` is the version that the stretch's distance went to, or none if that's uncertain.
pub fn Episodes.close_stretch(edit self, owner: Version?, has_moved: Bool) {
  claim every source: Source { @total(source) == (old self).total(source) }
  claim @is_after_closing(old self, owner, has_moved)

  var begun = replace(edit @since_reading, Map())
  begun.retain((source, _) => owner is not none and source.version == owner)
  @add_to_rated(begun, sign: 1)
  if has_moved { @in_last_rise = begun }
}

// This is for when the odometer's last rise is taken back from its version.
pub fn Episodes.unrate_last_rise(edit self) {
  claim every source: Source { @total(source) == (old self).total(source) }
  claim @is_after_unrating(old self)

  rated = replace(edit @in_last_rise, Map())
  @add_to_rated(rated, sign: -1)
}

fn Episodes.add_to_rated(edit self, counts: Map<Source, Int>, sign: Int) {
  claim identical(@series.keys(), (old @series).keys())
  claim every source: Source {
    has_more_rated(
      (old @series).get(source),
      @series.get(source),
      sign * (counts.get(source) else 0),
    )
  }

  for source, count in counts {
    invariant every other: Source {
      gained = if _rest.has(other) { 0 } else { sign * (counts.get(other) else 0) }
      has_more_rated((old @series).get(other), @series.get(other), gained)
    }

    invariant identical(@series.keys(), (old @series).keys())

    edit series = @series.get(source) else panic("each episode has a series")
    series.count.rated += sign * count
  }
}

pub fn Episodes.source_count(self) -> Int { @series.size }

pub spec fn Episodes.all_counts(self) -> [(Source, Count)] {
  @series.keys().map(source => (source, @count(source)))
}

pub spec fn Episodes.counts_in(self, codes: Set<Code>) -> [(Source, Count)] {
  @all_counts().filter(((source, _)) => codes.has(source.code))
}

pub fn Episodes.counts(self) -> List<(Source, Count)> {
  claim identical(result, @all_counts())

  @series.map((source, series) => (source, series.count))
}
