// Shows that the episodes of some codes don't depend on the reports of any other.
part of episodes

// Whether the two are the same in all that concerns these codes, including their order.
pub spec fn Episodes.agrees(self, other: Episodes, codes: Set<Code>) -> Bool {
  opaque
  identical(in_codes(@series.keys(), codes), in_codes(other.series.keys(), codes))
    and every source: Source {
      if codes.has(source.code) {
        @series.get(source) == other.series.get(source)
          and @open.get(source) == other.open.get(source)
          and @last_rise.get(source) == other.last_rise.get(source)
      }
    }
}

spec fn in_codes(sources: [Source], codes: Set<Code>) -> [Source] {
  sources.filter(source => codes.has(source.code))
}

pub proof fn hidden_report_keeps_agreement(
  was: Episodes,
  now: Episodes,
  other: Episodes,
  source: Source,
  at: Moment,
  codes: Set<Code>,
) {
  require now.is_after_report(was, source, at), not codes.has(source.code)

  about now.is_after_report(was, source, at), was.agrees(other, codes)
  claim if was.agrees(other, codes) { now.agrees(other, codes) }
}

pub proof fn agreement_is_mutual(a: Episodes, b: Episodes, codes: Set<Code>) {
  about a.agrees(b, codes)
  claim a.agrees(b, codes) == b.agrees(a, codes)
}

pub proof fn same_report_keeps_agreement(
  a: Episodes,
  b: Episodes,
  next_a: Episodes,
  next_b: Episodes,
  source: Source,
  at: Moment,
  codes: Set<Code>,
) {
  require a.agrees(b, codes), codes.has(source.code)
  require next_a.is_after_report(a, source, at), next_b.is_after_report(b, source, at)

  about a.agrees(b, codes),
    next_a.is_after_report(a, source, at),
    next_b.is_after_report(b, source, at)
  claim next_a.agrees(next_b, codes)
}

pub proof fn closing_keeps_agreement(
  a: Episodes,
  b: Episodes,
  next_a: Episodes,
  next_b: Episodes,
  owner: Version?,
  has_moved: Bool,
  codes: Set<Code>,
) {
  require a.agrees(b, codes),
    next_a.is_after_closing(a, owner, has_moved),
    next_b.is_after_closing(b, owner, has_moved)

  about a.agrees(b, codes),
    next_a.is_after_closing(a, owner, has_moved),
    next_b.is_after_closing(b, owner, has_moved)
  claim next_a.agrees(next_b, codes)
}

pub proof fn unrating_keeps_agreement(
  a: Episodes,
  b: Episodes,
  next_a: Episodes,
  next_b: Episodes,
  codes: Set<Code>,
) {
  require a.agrees(b, codes), next_a.is_after_unrating(a), next_b.is_after_unrating(b)

  about a.agrees(b, codes), next_a.is_after_unrating(a), next_b.is_after_unrating(b)
  claim next_a.agrees(next_b, codes)
}

pub proof fn agreeing_counts(a: Episodes, b: Episodes, codes: Set<Code>) {
  require a.agrees(b, codes)
  claim identical(a.counts_in(codes), b.counts_in(codes))

  counts_go_by_sources(a, a.series.keys(), a.all_counts(), codes)
  counts_go_by_sources(b, b.series.keys(), b.all_counts(), codes)
}

proof fn counts_go_by_sources(
  episodes: Episodes,
  sources: [Source],
  counts: [Counts],
  codes: Set<Code>,
) {
  require identical(counts, sources.map(source => (source, episodes.counts_of(source))))
  claim identical(
    counts.filter(((source, _)) => codes.has(source.code)),
    in_codes(sources, codes).map(source => (source, episodes.counts_of(source))),
  )
}
