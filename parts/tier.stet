// Divides a group into tiers of equal count, such as quarters.

part of ranking

pub type TierCount = Int where it >= 1

// Where a tie goes if it straddles a boundary. All but `split` keep it whole, so they may leave the
// tiers uneven, or some of them empty.
pub type TieRule =
  | promote  // To the best tier that it reaches.
  | demote   // To the worst tier that it reaches.
  | middle   // To the tier of its middle entry, or of the earlier of its two middle ones.
  | split    // Each entry goes by its ordinal rank, which keeps the tiers even.

// Returns a tier from 1, which is the best, to `count`.
pub fn Standing.tier(self, count: TierCount, ties: TieRule) -> Int {
  claim 1 <= result <= count

  position_in_tie = match ties {
    :promote => 0
    :demote => @tie_size() - 1
    :middle => (@tie_size() - 1) / 2
    :split => @tied_earlier
  }

  tier_at(@ahead + position_in_tie, @group_size(), count)
}

// Returns the tier of a position, counted from 0, in a group of `size`. If the group doesn't divide
// evenly, the best tiers get one entry more, as with SQL's NTILE.
fn tier_at(position: Int, size: Int, count: TierCount) -> Int {
  require 0 <= position < size
  claim 1 <= result <= count
  claim tier_start(result, size, count) <= position < tier_start(result + 1, size, count)

  small_size = size / count
  large_tiers = size % count
  if position < large_tiers * small_size + large_tiers {
    position / (small_size + 1) + 1
  } else {
    (position - large_tiers) / small_size + 1
  }
}

// The number of positions in the tiers before this one.
spec fn tier_start(tier: Int, size: Int, count: TierCount) -> Int {
  (tier - 1) * (size / count) + min(tier - 1, size % count)
}
