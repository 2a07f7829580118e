// Why tiers come out even.

part of ranking

// How many members come before this one, if a tie goes by the order in which it was passed.
pub spec fn position_of<Entry: Exact>(
  entries: [Entry],
  members: [Int],
  index: Int,
  compare: fn(Entry, Entry) -> Comparison,
) -> Int {
  if index < 0 or index >= entries.size { return 0 }
  count_that_are(:better, entries, members, entries[index], compare)
    + count_tied_before(index, entries, members, entries[index], compare)
}

// Each position has one member, so a tier has as many members as positions.
pub proof fn tier_gets_its_share<Entry: Exact>(
  entries: [Entry],
  members: [Int],
  count: TierCount,
  tier: Int,
  compare: fn(Entry, Entry) -> Comparison,
) {
  spec size = members.size

  require are_members(entries, members, compare), have_one_order(entries, members, compare)
  require 1 <= tier <= count

  claim members.count(
    index => tier_holds(tier, position_of(entries, members, index, compare), size, count)
  ) == size / count + Int(tier <= size % count)

  // Every member's position is inside the group.
  prove every index in members { 0 <= position_of(entries, members, index, compare) < size } by {
    // The better, equal and worse members make up the whole group.
    counts_cover_the_group(entries, members, index, entries[index], compare)
  }

  // Of any two members, one comes first, so they don't share a position.
  prove every i in members {
    every j in members {
      i == j
        or position_of(entries, members, i, compare) != position_of(entries, members, j, compare)
    }
  } by {
    comes_first(entries, members, i, j, compare)  // If i is better, or equal and earlier.
    comes_first(entries, members, j, i, compare)  // If j is.
  }

  from = tier_start(tier, size, count)
  to = tier_start(tier + 1, size, count)
  span_is_filled(members, index => position_of(entries, members, index, compare), from, to)
}

proof fn comes_first<Entry: Exact>(
  entries: [Entry],
  members: [Int],
  i: Int,
  j: Int,
  compare: fn(Entry, Entry) -> Comparison,
) {
  spec outcome = between(entries, i, j, compare)

  require are_members(entries, members, compare), have_one_order(entries, members, compare)
  require members.has(i), members.has(j)

  claim if outcome == :better or (outcome == :tied and i < j) {
    position_of(entries, members, i, compare) < position_of(entries, members, j, compare)
  }

  if outcome == :better {
    counts_cover_the_group(entries, members, i, entries[i], compare)
    some_member_opens_the_tie(entries, members, i, compare)
    worse_has_higher_counts(entries, members, entries[i], entries[j], compare)
  } else if outcome == :tied {
    // They have as many ahead of them, and the earlier has fewer of the tie before it.
    equals_have_equal_counts(entries, members, i, j, entries[i], entries[j], compare)
  }
}

// If n items have different positions below n, no span of those positions has a gap.
proof fn span_is_filled(items: [Int], position: fn(Int) -> Int, from: Int, to: Int) {
  require items.all_distinct(position), every item in items { 0 <= position(item) < items.size }
  require 0 <= from <= to <= items.size
  claim items.count(item => from <= position(item) < to) == to - from

  // None of the three spans can be overfull, and between them they hold every item.
  pigeonhole_in_range(items.filter(item => position(item) < from), position, 0, from)
  pigeonhole_in_range(items.filter(item => from <= position(item) < to), position, from, to)
  pigeonhole_in_range(items.filter(item => to <= position(item)), position, to, items.size)
}

pub proof fn one_tier_holds(a: Int, b: Int, position: Int, size: Int, count: TierCount) {
  require size >= 0, tier_holds(a, position, size, count)
  claim tier_holds(b, position, size, count) == (a == b)
}
