// Why sorting a group and walking along it gives the same answers as counting.

part of ranking

spec fn are_indexes(indexes: [Int], size: Int) -> Bool {
  every index in indexes { 0 <= index < size }
}

// These are the indexes of rankable entries, in rising order.
spec fn are_members<Entry: Exact>(
  entries: [Entry],
  members: [Int],
  compare: fn(Entry, Entry) -> Comparison,
) -> Bool {
  (every index in members { between(entries, index, index, compare) != :incomparable })
    and members.sorted((i, j) => i < j)
    and members.all_distinct(index => index)
}

// The entries are best first, and equal ones are in the order in which they were passed.
spec fn is_in_order<Entry: Exact>(
  entries: [Entry],
  order: [Int],
  compare: fn(Entry, Entry) -> Comparison,
) -> Bool {
  every late in 0..order.size {
    between(entries, order[late], order[late], compare) == :tied and every early in 0..late {
      between(entries, order[early], order[late], compare) == :better
        or (between(entries, order[early], order[late], compare) == :tied
          and order[early] < order[late])
    }
  }
}

// The bounds cut `size` positions into parts that aren't empty.
spec fn are_bounds(bounds: [Int], size: Int) -> Bool {
  bounds.size > 0
    and bounds[0] == 0
    and bounds[bounds.size - 1] == size
    and every late in 0..bounds.size {
      every early in 0..late { bounds[early] < bounds[late] }
    }
}

// The entries in order[start..end] all equal the first of them, and the next entry is worse.
spec fn is_tie<Entry: Exact>(
  entries: [Entry],
  order: [Int],
  start: Int,
  end: Int,
  compare: fn(Entry, Entry) -> Comparison,
) -> Bool {
  0 <= start < end <= order.size
    and (every at in start..end { between(entries, order[start], order[at], compare) == :tied })
    and (end == order.size or between(entries, order[end - 1], order[end], compare) == :better)
}

spec fn are_ties<Entry: Exact>(
  entries: [Entry],
  order: [Int],
  bounds: [Int],
  compare: fn(Entry, Entry) -> Comparison,
) -> Bool {
  every tie in 0..bounds.size - 1 {
    is_tie(entries, order, bounds[tie], bounds[tie + 1], compare)
  }
}

// This much holds of a lineup of `size` entries, even if the comparison is inconsistent.
spec fn Lineup.is_in_range(self, size: Int) -> Bool {
  are_indexes(@order, size) and are_bounds(@bounds, @order.size)
}

spec fn Lineup.is_of<Entry: Exact>(
  self,
  entries: [Entry],
  members: [Int],
  compare: fn(Entry, Entry) -> Comparison,
) -> Bool {
  is_permutation(@order, members) and @is_sound(entries, compare)
}

spec fn Lineup.is_sound<Entry: Exact>(
  self,
  entries: [Entry],
  compare: fn(Entry, Entry) -> Comparison,
) -> Bool {
  is_in_order(entries, @order, compare)
    and are_bounds(@bounds, @order.size)
    and are_ties(entries, @order, @bounds, compare)
}

// The standing describes this position of the lineup.
spec fn Lineup.places(self, standing: Standing, at: Int) -> Bool {
  tie = standing.distinct_ahead
  tie + 1 < @bounds.size
    and @bounds[tie] == standing.ahead
    and at == standing.ahead + standing.tied_earlier
    and @bounds[tie + 1] == at + 1 + standing.tied_later
    and @order.size == @bounds[tie + 1] + standing.behind
}

// The members at the first `count` positions have their standings.
spec fn Lineup.has_written(self, standings: [Standing?], count: Int) -> Bool {
  every at, index in @order {
    if at < count {
      0 <= index < standings.size and standings[index] is some(standing) and @places(standing, at)
    }
  }
}

// The entry is worse than those in order[..start], equals those up to `end`, and beats the rest.
spec fn divides<Entry: Exact>(
  entries: [Entry],
  order: [Int],
  entry: Entry,
  start: Int,
  end: Int,
  compare: fn(Entry, Entry) -> Comparison,
) -> Bool {
  0 <= start <= end <= order.size and every at, index in order {
    versus(entries, index, entry, compare)
      == if at < start { :better } else if at < end { :tied } else { :worse }
  }
}

// Any entry of a tie divides the lineup at that tie's bounds.
proof fn tie_divides<Entry: Exact>(
  entries: [Entry],
  members: [Int],
  lineup: Lineup,
  tie: Int,
  at: Int,
  compare: fn(Entry, Entry) -> Comparison,
) {
  require have_one_order(entries, members, compare), lineup.is_of(entries, members, compare)
  require 0 <= tie < lineup.bounds.size - 1, lineup.bounds[tie] <= at < lineup.bounds[tie + 1]
  claim 0 <= at < lineup.order.size and 0 <= lineup.order[at] < entries.size
  claim divides(
    entries,
    lineup.order,
    entries[lineup.order[at]],
    lineup.bounds[tie],
    lineup.bounds[tie + 1],
    compare,
  )

  order = lineup.order
  start = lineup.bounds[tie]
  end = lineup.bounds[tie + 1]
  prove is_tie(entries, order, start, end, compare)
  prove if tie > 0 {
    is_tie(entries, order, lineup.bounds[tie - 1], start, compare)
  }

  prove every other in 0..start {
    between(entries, order[other], order[at], compare) == :better
  }

  prove every other in start..end { between(entries, order[other], order[at], compare) == :tied }
  prove every other in end..order.size {
    between(entries, order[other], order[at], compare) == :worse
  }
}

// As many ties open before a bound as the bound's number.
proof fn ties_before<Entry: Exact>(
  entries: [Entry],
  members: [Int],
  lineup: Lineup,
  tie: Int,
  compare: fn(Entry, Entry) -> Comparison,
) {
  require have_one_order(entries, members, compare), lineup.is_of(entries, members, compare)
  require 0 <= tie < lineup.bounds.size
  decreases tie
  claim lineup.order[..lineup.bounds[tie]].count(
    index => opens_a_tie(entries, members, index, compare)
  ) == tie

  if tie > 0 {
    order = lineup.order
    start = lineup.bounds[tie - 1]
    end = lineup.bounds[tie]
    ties_before(entries, members, lineup, tie - 1, compare)
    tie_divides(entries, members, lineup, tie - 1, start, compare)
    permutation_has_same_items(order, members)
    prove opens_a_tie(entries, members, order[start], compare)
    prove every at in start + 1..end { not opens_a_tie(entries, members, order[at], compare) }
  }
}

// Positions in the lineup are counts of members.
proof fn positions_are_counts<Entry: Exact>(
  entries: [Entry],
  members: [Int],
  lineup: Lineup,
  standing: Standing,
  entry: Entry,
  index: Int,
  compare: fn(Entry, Entry) -> Comparison,
) {
  spec order = lineup.order
  spec start = standing.ahead
  spec end = order.size - standing.behind

  require have_one_order(entries, members, compare), lineup.is_of(entries, members, compare)
  require divides(entries, order, entry, start, end, compare)
  require standing.distinct_ahead < lineup.bounds.size,
    lineup.bounds[standing.distinct_ahead] == start
  require start + standing.tied_earlier <= end - standing.tied_later
  require every at in start..end {
    (order[at] < index) == (at < start + standing.tied_earlier)
      and (order[at] > index) == (at >= end - standing.tied_later)
  }

  claim standing.counts(entries, members, entry, index, compare)

  outcomes_are_counted(entries, members, order, entry, :better, 0, start, compare)
  outcomes_are_counted(entries, members, order, entry, :worse, end, order.size, compare)
  count_of_sorted_span(
    order,
    members,
    other => versus(entries, other, entry, compare) == :tied and other < index,
    start,
    start + standing.tied_earlier,
  )
  count_of_sorted_span(
    order,
    members,
    other => versus(entries, other, entry, compare) == :tied and other > index,
    end - standing.tied_later,
    end,
  )
  ties_before(entries, members, lineup, standing.distinct_ahead, compare)
  better_ties_are_counted(entries, members, order, entry, start, compare)
}

proof fn count_of_sorted_span(
  order: [Int],
  members: [Int],
  passes: fn(Int) -> Bool,
  from: Int,
  to: Int,
) {
  require is_permutation(order, members), 0 <= from <= to <= order.size
  require every at in 0..order.size { passes(order[at]) == (from <= at < to) }
  claim members.count(passes) == to - from

  count_of_span(order, passes, from, to)
}

proof fn outcomes_are_counted<Entry: Exact>(
  entries: [Entry],
  members: [Int],
  order: [Int],
  entry: Entry,
  outcome: Comparison,
  from: Int,
  to: Int,
  compare: fn(Entry, Entry) -> Comparison,
) {
  require is_permutation(order, members), 0 <= from <= to <= order.size
  require every at, index in order {
    (versus(entries, index, entry, compare) == outcome) == (from <= at < to)
  }

  claim count_that_are(outcome, entries, members, entry, compare) == to - from

  count_of_span(order, other => versus(entries, other, entry, compare) == outcome, from, to)
}

proof fn better_ties_are_counted<Entry: Exact>(
  entries: [Entry],
  members: [Int],
  order: [Int],
  entry: Entry,
  start: Int,
  compare: fn(Entry, Entry) -> Comparison,
) {
  require is_permutation(order, members), 0 <= start <= order.size
  require every at, index in order {
    (versus(entries, index, entry, compare) == :better) == (at < start)
  }

  claim count_better_ties(entries, members, entry, compare)
    == order[..start].count(index => opens_a_tie(entries, members, index, compare))

  prove order[start..].count(
    other => versus(entries, other, entry, compare) == :better
      and opens_a_tie(entries, members, other, compare)
  ) == 0
}

// Once a lineup has written its standings, they're right.
proof fn written_standings_count<Entry: Exact>(
  entries: [Entry],
  members: [Int],
  lineup: Lineup,
  standings: [Standing?],
  compare: fn(Entry, Entry) -> Comparison,
) {
  require have_one_order(entries, members, compare), lineup.is_of(entries, members, compare)
  require lineup.has_written(standings, lineup.order.size)
  claim every index in members { is_counted(entries, members, standings, index, compare) }

  permutation_has_same_items(lineup.order, members)
  prove every at in 0..lineup.order.size {
    is_counted(entries, members, standings, lineup.order[at], compare)
  } by {
    index = lineup.order[at]
    if standings[index] is some(standing) {
      tie_divides(entries, members, lineup, standing.distinct_ahead, at, compare)
      positions_are_counts(entries, members, lineup, standing, entries[index], index, compare)
    }
  }
}

spec fn is_counted<Entry: Exact>(
  entries: [Entry],
  members: [Int],
  standings: [Standing?],
  index: Int,
  compare: fn(Entry, Entry) -> Comparison,
) -> Bool {
  0 <= index < entries.size
    and index < standings.size
    and standings[index] is some(standing)
    and standing.counts(entries, members, entries[index], index, compare)
}

pub proof fn members_are_listed<Entry: Exact, Group: Key>(
  entries: [Entry],
  key: Group,
  compare: fn(Entry, Entry) -> Comparison,
  group: fn(Entry) -> Group,
) {
  spec members = members_of(entries, key, compare, group)
  claim are_members(entries, members, compare)
  claim every index in 0..entries.size {
    members.has(index) == is_member(entries, index, key, compare, group)
  }
}

pub proof fn group_has_one_order<Entry: Exact, Group: Key>(
  entries: [Entry],
  key: Group,
  compare: fn(Entry, Entry) -> Comparison,
  group: fn(Entry) -> Group,
) {
  require orders_each_group(entries, compare, group)
  claim have_one_order(entries, members_of(entries, key, compare, group), compare)
}

proof fn same_members_have_one_order<Entry: Exact>(
  entries: [Entry],
  members: [Int],
  order: [Int],
  compare: fn(Entry, Entry) -> Comparison,
) {
  require is_permutation(order, members)
  claim have_one_order(entries, order, compare) == have_one_order(entries, members, compare)
}
