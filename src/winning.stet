// What it takes to win, in the terms that the claims on `judge` use. In a list of two sides, the
// first is the version in question, and the second is its rival.
part of verdict

spec fn candidate_sides(pairs: [Pair]) -> [(Side, Side)] {
  pairs.map(pair => (pair.candidate, pair.baseline))
}

spec fn baseline_sides(pairs: [Pair]) -> [(Side, Side)] {
  pairs.map(pair => (pair.baseline, pair.candidate))
}

// The version's rate is clearly below its rival's, with the episodes in `counted` against it, and
// only rated ones against the rival. Just those in `known` affect the rival's interval.
spec fn is_ahead(
  groups: [(Side, Side)],
  counted: fn(Side) -> Sample,
  known: fn(Side) -> Sample,
) -> Bool {
  opaque
  own = groups.map(((side, other)) => (counted(side), other.seen))
  rival = groups.map(((side, other)) => (other.seen, known(side)))
  can_rate(own) and can_rate(rival) and adjusted_rate(own).is_clearly_below(adjusted_rate(rival))
}

spec fn can_rate(groups: [(Sample, Sample)]) -> Bool {
  not groups.is_empty() and groups.all(((own, other)) => own.km > 0 and other.km > 0)
}

spec fn leads(groups: [(Side, Side)]) -> Bool { is_ahead(groups, it => it.seen, it => it.seen) }

spec fn survives_unrated(groups: [(Side, Side)]) -> Bool {
  leads(groups) and is_ahead(groups, it => it.with_unrated, it => it.with_unrated)
}

spec fn survives_missing(groups: [(Side, Side)]) -> Bool {
  survives_unrated(groups)
    and is_ahead(groups, it => it.with_missing, it => it.seen)
    and is_ahead(groups, it => it.with_both, it => it.with_unrated)
}

// The comparable groups, and those that are short for the version, made comparable.
spec fn with_short_groups(groups: [(Side, Side)], required: Required) -> [(Side, Side)] {
  groups
    .map(((own, other)) => {
      is_short = own.seen.km < required.group_km <= other.seen.km and own.with_unrated.episodes > 0
      (if is_short { own.topped_up(required) } else { own }, other)
    })
    .filter(
      ((own, other)) => own.seen.km >= required.group_km and other.seen.km >= required.group_km
    )
}

// The verdict on a version that leads.
spec fn outcome(comparable: [(Side, Side)], with_short: [(Side, Side)], win: Verdict) -> Verdict {
  if not survives_unrated(comparable) { return :unrated_faults }
  if not survives_missing(comparable) { return :awaiting_uploads }
  if survives_missing(with_short) { win } else { :uncompared_faults }
}
