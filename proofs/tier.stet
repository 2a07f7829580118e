// Why tiers come out even.

part of ranking

// Tiers differ in size by at most one, and the larger ones come first.
pub proof fn tiers_are_even(size: Size, count: TierCount, tier: Int) {
  require 1 <= tier <= count
  claim range_list(0, size).count(position => is_in_tier(position, size, count, tier))
    == size / count + Int(tier <= size % count)

  from = tier_start(tier, size, count)
  to = tier_start(tier + 1, size, count)
  count_of_span(range_list(0, size), position => is_in_tier(position, size, count, tier), from, to)
}

spec fn is_in_tier(position: Int, size: Size, count: TierCount, tier: Int) -> Bool {
  0 <= position < size and tier_at(position, size, count) == tier
}
