// Groups one vehicle's fault reports into episodes, and counts those for each version and code.
part proofs/episodes

import server/store
import ./names { Code, Version }

// This runs from an episode's first report. If each report extended it, a version that failed on
// every trip would have one episode, and would beat a version that failed once a week.
const episode_length = 24h

// The version is none if it isn't known what was installed. The suspect is then the last version
// that was known, if there was one.
pub data Source { version: Version?, code: Code, suspect: Version? = none }

// An episode is rated if it began in distance that's assigned to its version. Only those enter a
// rate, so that faults and distance cover the same driving.
pub data Count { episodes: Int = 0, rated: Int = 0 }

data Series { count: Count, latest_began: Moment }

pub type Episodes { series: Map<Source, Series> = Map(), in_open_stretch: List<Source> = [] }

pub Episodes is store.Row

pub fn Episodes.new() -> Episodes { Episodes {} }

pub spec fn Episodes.total(self, source: Source) -> Int {
  @series.get(source)?.count.episodes else 0
}

pub spec fn Episodes.covers(self, source: Source, at: Moment) -> Bool {
  @series.get(source) is some(series) and at - series.latest_began < 24h
}

spec fn Episodes.count(self, source: Source) -> Count { @series.get(source)?.count else Count {} }

// A report changes nothing if it's part of an episode. Otherwise it begins one, which is unrated.
pub spec fn Episodes.is_after_report(self, before: Episodes, source: Source, at: Moment) -> Bool {
  opaque
  if before.covers(source, at) { return identical(self, before) }
  sources = before.series.keys()
  identical(@series.keys(), if before.series.has(source) { sources } else { sources + [source] })
    and identical(@in_open_stretch, before.in_open_stretch + [source])
    and @series.get(source)?.latest_began == some(at)
    and @count(source).episodes == before.count(source).episodes + 1
    and @count(source).rated == before.count(source).rated
    and every other: Source {
      other == source or @series.get(other) == before.series.get(other)
    }
}

// The episodes that began in the stretch become rated if it went to their version, and no others
// do.
pub spec fn Episodes.is_after_closing(self, before: Episodes, owner: Version?) -> Bool {
  opaque
  identical(@series.keys(), before.series.keys())
    and @in_open_stretch.is_empty()
    and are_rated(before.in_open_stretch, owner, before.series, @series)
}

spec fn are_rated(
  begun: [Source],
  owner: Version?,
  before: Map<Source, Series>,
  after: Map<Source, Series>,
) -> Bool {
  every source: Source {
    gained = if owner is not none and source.version == owner { begun.count_of(source) } else { 0 }
    match (before.get(source), after.get(source)) {
      (some(was), some(now)) => now.count.rated == was.count.rated + gained
        and now.count.episodes == was.count.episodes
        and now.latest_began == was.latest_began
      (none, none) => true
      else => false
    }
  }
}

// Reports have to come in order of time.
pub fn Episodes.report(edit self, source: Source, at: Moment) {
  claim @total(source)
    == (old self).total(source) + if (old self).covers(source, at) { 0 } else { 1 }
  claim every other: Source { other == source or @total(other) == (old self).total(other) }
  claim @is_after_report(old self, source, at)

  earlier = @series.get(source)
  if earlier is some(series) and at - series.latest_began < episode_length { return }

  var count = earlier?.count else Count {}
  count.episodes += 1
  @series[source] = Series { count, latest_began: at }
  @in_open_stretch.push(source)
}

// `owner` is the version that the stretch's distance went to, or none if that's uncertain.
pub fn Episodes.close_stretch(edit self, owner: Version?) {
  claim every source: Source { @total(source) == (old self).total(source) }
  claim @is_after_closing(old self, owner)

  begun = replace(edit @in_open_stretch, [])
  for done, source in begun {
    invariant are_rated(begun[..done], owner, old @series, @series)
    invariant identical(@series.keys(), (old @series).keys())

    if owner is none or source.version != owner { continue }
    edit series = @series.get(source) else panic("each episode has a series")
    series.count.rated += 1
  }
}

pub fn Episodes.source_count(self) -> Int { @series.size }

pub spec fn Episodes.all_counts(self) -> [(Source, Count)] {
  @series.keys().map(source => (source, @count(source)))
}

pub spec fn Episodes.counts_in(self, codes: Set<Code>) -> [(Source, Count)] {
  @all_counts().filter(((source, _)) => codes.has(source.code))
}

pub fn Episodes.counts(self) -> List<(Source, Count)> {
  claim identical(result, @all_counts())

  @series.map((source, series) => (source, series.count))
}
