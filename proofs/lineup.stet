// Why sorting a group and walking along it gives the same answers as counting.

part of ranking

// These are the indexes of rankable entries, in rising order.
spec fn are_members<Entry: Exact>(
  entries: [Entry],
  members: [Int],
  compare: fn(Entry, Entry) -> Comparison,
) -> Bool {
  (every index in members { between(entries, index, index, compare) != :incomparable })
    and members.sorted((i, j) => i < j)
    and members.all_distinct(index => index)
}

// The entries are best first, and equal ones are in the order in which they were passed.
spec fn is_in_order<Entry: Exact>(
  entries: [Entry],
  order: [Int],
  compare: fn(Entry, Entry) -> Comparison,
) -> Bool {
  every late in 0..order.size {
    between(entries, order[late], order[late], compare) == :tied and every early in 0..late {
      between(entries, order[early], order[late], compare) == :better
        or (between(entries, order[early], order[late], compare) == :tied
          and order[early] < order[late])
    }
  }
}

// The bounds cut `size` positions into parts that aren't empty.
spec fn are_bounds(bounds: [Int], size: Int) -> Bool {
  bounds.size > 0
    and bounds[0] == 0
    and bounds[bounds.size - 1] == size
    and every late in 0..bounds.size {
      every early in 0..late { bounds[early] < bounds[late] }
    }
}

// The entries in order[start..end] all equal the first of them, and the next entry is worse.
spec fn is_tie<Entry: Exact>(
  entries: [Entry],
  order: [Int],
  start: Int,
  end: Int,
  compare: fn(Entry, Entry) -> Comparison,
) -> Bool {
  0 <= start < end <= order.size
    and (every at in start..end { between(entries, order[start], order[at], compare) == :tied })
    and (end == order.size or between(entries, order[end - 1], order[end], compare) == :better)
}

spec fn are_ties<Entry: Exact>(
  entries: [Entry],
  order: [Int],
  bounds: [Int],
  compare: fn(Entry, Entry) -> Comparison,
) -> Bool {
  every tie in 0..bounds.size - 1 {
    is_tie(entries, order, bounds[tie], bounds[tie + 1], compare)
  }
}

spec fn Lineup.is_of<Entry: Exact>(
  self,
  entries: [Entry],
  members: [Int],
  compare: fn(Entry, Entry) -> Comparison,
) -> Bool {
  is_permutation(@order, members)
    and is_in_order(entries, @order, compare)
    and are_bounds(@bounds, @order.size)
    and are_ties(entries, @order, @bounds, compare)
}

// The standing describes this position of the lineup.
spec fn Lineup.places(self, standing: Standing, at: Int) -> Bool {
  tie = standing.distinct_ahead
  tie + 1 < @bounds.size
    and @bounds[tie] == standing.ahead
    and at == standing.ahead + standing.tied_earlier
    and @bounds[tie + 1] == at + 1 + standing.tied_later
    and @order.size == @bounds[tie + 1] + standing.behind
}

// The members at the first `count` positions have their standings.
spec fn Lineup.has_written(self, standings: [Standing?], count: Int) -> Bool {
  every at, index in @order {
    if at < count {
      0 <= index < standings.size and standings[index] is some(standing) and @places(standing, at)
    }
  }
}
