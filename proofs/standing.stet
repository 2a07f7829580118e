// What follows for ranks and tiers from how two standings in one group are related.

part of ranking

internal proof fn tiers_follow_places(a: Standing, b: Standing, count: TierCount, ties: TieRule) {
  claim if share_a_place(a, b) and ties != :split { a.tier(count, ties) == b.tier(count, ties) }
  claim if is_ahead_of(a, b) { a.tier(count, ties) <= b.tier(count, ties) }
}

// Tiers differ in size by at most one, and the larger ones come first.
pub proof fn tiers_are_even(size: Size, count: TierCount, tier: Int) {
  require 1 <= tier <= count
  claim range_list(0, size).count(position => is_in_tier(position, size, count, tier))
    == size / count + Int(tier <= size % count)

  from = tier_start(tier, size, count)
  to = tier_start(tier + 1, size, count)
  tiers_start_in_order(1, tier, size, count)
  tiers_start_in_order(tier + 1, count + 1, size, count)
  prove every position in 0..size {
    is_in_tier(position, size, count, tier) == (from <= position < to)
  } by {
    tiers_start_in_order(tier_at(position, size, count) + 1, tier, size, count)
    tiers_start_in_order(tier + 1, tier_at(position, size, count), size, count)
  }

  count_of_span(range_list(0, size), position => is_in_tier(position, size, count, tier), from, to)
}

spec fn is_in_tier(position: Int, size: Size, count: TierCount, tier: Int) -> Bool {
  0 <= position < size and tier_at(position, size, count) == tier
}

proof fn tiers_start_in_order(a: Int, b: Int, size: Size, count: TierCount) {
  claim if a <= b { tier_start(a, size, count) <= tier_start(b, size, count) }
}

// Counts the items that pass a test, if they're the ones at the positions from..to.
proof fn count_of_span<T: Exact>(items: [T], passes: fn(T) -> Bool, from: Int, to: Int) {
  require 0 <= from <= to <= items.size
  require every at in 0..items.size { passes(items[at]) == (from <= at < to) }
  claim items.count(passes) == to - from

  if items.size > 0 {
    last = items.size - 1
    count_of_span(items[..last], passes, min(from, last), min(to, last))
  }
}
