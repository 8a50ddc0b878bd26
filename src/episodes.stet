// Groups one vehicle's fault reports into episodes, and counts those for each version and code.
import server/store
import ./names { Code, Version }

// This runs from an episode's first report. If each report extended it, a version that failed on
// every trip would have one episode, and would beat a version that failed once a week.
const episode_length = 24h

// The version is none if it isn't known what was installed.
pub data Source { version: Version?, code: Code }

// An episode is rated if it began in distance that's assigned to its version. Only those enter a
// rate, so that faults and distance cover the same driving.
pub data Count { episodes: Int = 0, rated: Int = 0 }

data Series { count: Count, latest_began: Moment }

pub type Episodes { series: Map<Source, Series> = Map(), in_open_stretch: List<Source> = [] }

pub Episodes is store.Row

pub fn Episodes.new() -> Episodes { Episodes {} }

pub spec fn Episodes.total(self, source: Source) -> Int {
  @series.get(source)?.count.episodes else 0
}

pub spec fn Episodes.covers(self, source: Source, at: Moment) -> Bool {
  @series.get(source) is some(series) and at - series.latest_began < 24h
}

// Reports have to come in order of time.
pub fn Episodes.report(edit self, source: Source, at: Moment) {
  claim @total(source)
    == (old self).total(source) + if (old self).covers(source, at) { 0 } else { 1 }
  claim every other: Source { other == source or @total(other) == (old self).total(other) }

  earlier = @series.get(source)
  if earlier is some(series) and at - series.latest_began < episode_length { return }

  var count = earlier?.count else Count {}
  count.episodes += 1
  @series[source] = Series { count, latest_began: at }
  @in_open_stretch.push(source)
}

// `owner` is the version that the stretch's distance went to, or none if that's uncertain.
pub fn Episodes.close_stretch(edit self, owner: Version?) {
  claim every source: Source { @total(source) == (old self).total(source) }

  for source in replace(edit @in_open_stretch, []) {
    if owner is none or source.version != owner { continue }
    edit series = @series.get(source) else panic("each episode has a series")
    series.count.rated += 1
  }
}

pub fn Episodes.source_count(self) -> Int { @series.size }

pub fn Episodes.counts(self) -> List<(Source, Count)> {
  @series.map((source, series) => (source, series.count))
}
