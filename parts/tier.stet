// Divides a group into tiers of equal count, such as quarters.

part of ranking

pub type TierCount = Int where it >= 1

// Where a tie goes if it straddles a boundary. All but `split` keep it whole, so they may leave the
// tiers uneven, or some of them empty.
pub type TieRule =
  | promote  // To the best tier that it reaches.
  | demote   // To the worst tier that it reaches.
  | middle   // To the tier of its middle entry, or of the earlier of its two middle ones.
  | split    // Each entry goes by its ordinal rank, which keeps the tiers even.

// Returns a tier from 1, which is the best, to `count`.
pub fn Standing.tier(self, count: TierCount, ties: TieRule) -> Int {
  spec own = @ahead + @tied_earlier

  claim 1 <= result <= count
  claim tier_holds(
    result,
    deciding_position(@ahead, own, own + @tied_later, ties),
    own + 1 + @tied_later + @behind,
    count,
  )

  position_in_tie = match ties {
    :promote => 0
    :demote => @tie_size() - 1
    :middle => (@tie_size() - 1) / 2
    :split => @tied_earlier
  }

  tier_at(@ahead + position_in_tie, @group_size(), count)
}

// Returns the tier of a position, counted from 0, in a group of `size`. If the group doesn't divide
// evenly, the best tiers get one entry more, as with SQL's NTILE.
fn tier_at(position: Int, size: Int, count: TierCount) -> Int {
  require 0 <= position < size
  claim 1 <= result <= count
  claim tier_holds(result, position, size, count)

  small_size = size / count
  large_tiers = size % count
  if position < large_tiers * small_size + large_tiers {
    position / (small_size + 1) + 1
  } else {
    (position - large_tiers) / small_size + 1
  }
}

// The position whose tier an entry gets, given its own and the first and last of its tie.
pub spec fn deciding_position(first: Int, own: Int, last: Int, ties: TieRule) -> Int {
  match ties {
    :promote => first
    :demote => last
    :middle => (first + last) / 2
    :split => own
  }
}

pub spec fn tier_holds(tier: Int, position: Int, size: Int, count: TierCount) -> Bool {
  tier_start(tier, size, count) <= position < tier_start(tier + 1, size, count)
}

// The number of positions in the tiers before this one.
spec fn tier_start(tier: Int, size: Int, count: TierCount) -> Int {
  (tier - 1) * (size / count) + min(tier - 1, size % count)
}
