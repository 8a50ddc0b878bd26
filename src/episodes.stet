// Groups one vehicle's fault reports into episodes, and counts those for each version, code and
// month.
part proofs/episodes

import server/store
import ./months { Month, Period, month_of }
import ./names { Code, Version }

// This runs from an episode's first report. If each report extended it, a version that failed on
// every trip would have one episode, and would beat a version that failed once a week.
const episode_length = 24h

// The version is none if it isn't known what was installed. The suspect is then the last version
// that was known, if there was one.
pub data Source { version: Version?, code: Code, suspect: Version? = none }

spec fn Source.is_on(self, owner: Version?) -> Bool { owner is not none and @version == owner }

// An episode is rated if it began in distance that's assigned to its version. Only those enter a
// rate, so that faults and distance cover the same driving.
pub data Count { month: Month, episodes: Int = 0, rated: Int = 0 }  // of those that began then

data Series { latest_began: Moment, counts: List<Count> = [] }

Series is store.Row { removed = ["count"] }

pub type Episodes {
  series: Map<Source, Series> = Map(),
  open: Map<Source, List<Count>> = Map(),       // those that began in the open stretch
  last_rise: Map<Source, List<Count>> = Map(),  // those that the odometer's latest movement rated
}

pub Episodes is store.Row {
  removed = ["in_open_stretch", "since_reading", "in_last_rise"]
}

pub fn Episodes.new() -> Episodes { Episodes {} }

pub spec fn Episodes.total(self, source: Source) -> Int {
  @counts_of(source).sum(it => it.episodes)
}

pub spec fn Episodes.covers(self, source: Source, at: Moment) -> Bool {
  @series.get(source) is some(series) and at - series.latest_began < 24h
}

spec fn Episodes.counts_of(self, source: Source) -> [Count] {
  if @series.get(source) is some(series) { series.counts } else { [] }
}

// A report changes nothing if it's part of an episode. Otherwise it begins one, which is unrated.
pub spec fn Episodes.is_after_report(self, before: Episodes, source: Source, at: Moment) -> Bool {
  opaque
  if before.covers(source, at) { return identical(self, before) }
  sources = before.series.keys()
  identical(@series.keys(), if before.series.has(source) { sources } else { sources + [source] })
    and @open.get(source) is some(open)
    and has_one_more(before.open.get(source) else [], open, month_of(at))
    and identical(@last_rise, before.last_rise)
    and @series.get(source)?.latest_began == some(at)
    and has_one_more(before.counts_of(source), @counts_of(source), month_of(at))
    and every other: Source {
      other == source
        or (@series.get(other) == before.series.get(other)
          and @open.get(other) == before.open.get(other))
    }
}

spec fn has_one_more(before: [Count], after: [Count], month: Month) -> Bool {
  with_one_more(before, month) returns _ and after == with_one_more(before, month)
}

// The episodes that began in the stretch become rated if it went to their version, and no others
// do.
pub spec fn Episodes.is_after_closing(
  self,
  before: Episodes,
  owner: Version?,
  has_moved: Bool,
) -> Bool {
  opaque
  identical(@series.keys(), before.series.keys()) and @open.is_empty() and every source: Source {
    gained = if source.is_on(owner) { before.open.get(source) } else { none }
    has_more_rated(before.series.get(source), @series.get(source), gained, 1)
      and @last_rise.get(source) == (if has_moved { gained } else { before.last_rise.get(source) })
  }
}

pub spec fn Episodes.is_after_unrating(self, before: Episodes) -> Bool {
  opaque
  identical(@series.keys(), before.series.keys())
    and identical(@open, before.open)
    and @last_rise.is_empty()
    and every source: Source {
      has_more_rated(
        before.series.get(source),
        @series.get(source),
        before.last_rise.get(source),
        -1,
      )
    }
}

spec fn has_more_rated(before: Series?, after: Series?, gained: List<Count>?, sign: Int) -> Bool {
  begun = gained else return after == before
  before is some(was)
    and after is some(now)
    and now.latest_began == was.latest_began
    and with_rated(was.counts, begun, sign) returns _
    and now.counts == with_rated(was.counts, begun, sign)
}

// Reports have to come in order of time.
pub fn Episodes.report(edit self, source: Source, at: Moment) {
  claim @total(source)
    == (old self).total(source) + if (old self).covers(source, at) { 0 } else { 1 }
  claim every other: Source { other == source or @total(other) == (old self).total(other) }
  claim @is_after_report(old self, source, at)

  if @series.get(source) is some(earlier) and at - earlier.latest_began < episode_length { return }

  month = month_of(at)
  edit series = @series.get_or_insert(source, Series { latest_began: at })
  series.latest_began = at
  series.counts = with_one_more(replace(edit series.counts, []), month)
  edit open = @open.get_or_insert(source, [])
  open = with_one_more(replace(edit open, []), month)
}

spec fn episodes_in(period: Period, counts: [Count]) -> Int {
  counts.sum(it => if period.has(it.month) { it.episodes } else { 0 })
}

spec fn rated_in(period: Period, counts: [Count]) -> Int {
  counts.sum(it => if period.has(it.month) { it.rated } else { 0 })
}

fn with_one_more(take counts: List<Count>, month: Month) -> List<Count> {
  claim result.sum(it => it.episodes) == (old counts).sum(it => it.episodes) + 1
  claim every period: Period {
    episodes_in(period, result)
        == episodes_in(period, old counts) + (if period.has(month) { 1 } else { 0 })
      and rated_in(period, result) == rated_in(period, old counts)
  }

  if counts.last()?.month != some(month) { counts.push(Count { month }) }
  counts[counts.size - 1].episodes += 1
  counts
}

// `owner` is the version that the stretch's distance went to, or none if that's uncertain.
pub fn Episodes.close_stretch(edit self, owner: Version?, has_moved: Bool) {
  claim every source: Source { @total(source) == (old self).total(source) }
  claim @is_after_closing(old self, owner, has_moved)

  var begun = replace(edit @open, Map())
  begun.retain((source, _) => owner is not none and source.version == owner)
  @add_to_rated(begun, sign: 1)
  if has_moved { @last_rise = begun }
}

// This is for when the odometer's last rise is taken back from its version.
pub fn Episodes.unrate_last_rise(edit self) {
  claim every source: Source { @total(source) == (old self).total(source) }
  claim @is_after_unrating(old self)

  rated = replace(edit @last_rise, Map())
  @add_to_rated(rated, sign: -1)
}

fn Episodes.add_to_rated(edit self, gains: Map<Source, List<Count>>, sign: Int) {
  claim identical(@series.keys(), (old @series).keys())
  claim every source: Source {
    has_more_rated((old @series).get(source), @series.get(source), gains.get(source), sign)
  }

  for source, begun in gains {
    invariant every other: Source {
      gained = if _rest.has(other) { none } else { gains.get(other) }
      has_more_rated((old @series).get(other), @series.get(other), gained, sign)
    }

    invariant identical(@series.keys(), (old @series).keys())

    edit series = @series.get(source) else panic("each episode has a series")
    series.counts = with_rated(replace(edit series.counts, []), begun, sign)
  }
}

fn with_rated(take counts: List<Count>, begun: [Count], sign: Int) -> List<Count> {
  claim result.sum(it => it.episodes) == (old counts).sum(it => it.episodes)
  claim every period: Period {
    episodes_in(period, result) == episodes_in(period, old counts)
  }

  claim every period: Period {
    rated_in(period, result) == rated_in(period, old counts) + sign * episodes_in(period, begun)
  }

  for gain in begun {
    at = counts.find_last_where(it => it.month == gain.month) else panic("its month has a count")
    counts[at].rated += sign * gain.episodes
  }

  counts
}

pub fn Episodes.source_count(self) -> Int { @series.size }

// A source, and a count for each month in which it began an episode.
pub type Counts = (Source, [Count])

pub spec fn Episodes.all_counts(self) -> [Counts] {
  @series.keys().map(source => (source, @counts_of(source)))
}

pub spec fn Episodes.counts_in(self, codes: Set<Code>) -> [Counts] {
  @all_counts().filter(((source, _)) => codes.has(source.code))
}

pub fn Episodes.counts(self) -> List<Counts> {
  claim identical(result, @all_counts())

  var counts = List<Counts>()
  for source, series in @series { counts.push((source, series.counts[..])) }
  counts
}
