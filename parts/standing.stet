// Where one entry stands in its group, and the numbers that follow from that alone.

part of ranking

// Counts the other rankable entries of an entry's group.
pub data Standing {
  ahead: Size,           // The better entries.
  distinct_ahead: Size,  // The same, but each tie among them counts once.
  tied_earlier: Size,    // The equal entries that were passed before this one.
  tied_later: Size,      // The equal entries that were passed after it.
  behind: Size,          // The worse entries.
}

// Each comment gives the ranks of four runners, two of whom share second place.
pub type Convention =
  | competition  // 1, 2, 2, 4
  | dense        // 1, 2, 2, 3
  | ordinal      // 1, 2, 3, 4, where a tie goes by the order in which its entries were passed.
  | fractional   // 1, 2.5, 2.5, 4, which is the mean of a tie's ordinal ranks.

// The best rank is 1. A mean of consecutive numbers is whole or ends in .5, so one place is exact.
pub type Rank = Decimal(1)

type Tenths = Decimal(1)

// A whole rank is "2". This takes the place of Decimal's method, which would give "2.0".
pub fn Rank.text(self) -> Text { Tenths.units(@units).text().without_trailing_zeros() }

pub Rank is Shown {
  fn text(self) -> Text { @text() }
}

// The number of rankable entries in the group, including this one.
pub fn Standing.group_size(self) -> Int { @ahead + @tie_size() + @behind }

// The number of entries that share this place, including this one.
pub fn Standing.tie_size(self) -> Int { @tied_earlier + 1 + @tied_later }

pub fn Standing.rank(self, convention: Convention) -> Rank {
  match convention {
    :competition => Rank(@ahead + 1)
    :dense => Rank(@distinct_ahead + 1)
    :ordinal => Rank(@ahead + @tied_earlier + 1)
    :fractional => Rank(@ahead + 1) + half_a_place * (@tie_size() - 1)
  }
}

const half_a_place: Rank = 0.5

// Which share of its group an entry's percentile measures.
pub type PercentileRule =
  | below        // The worse entries, so the last place is at 0.
  | at_or_below  // Those and the entry's whole tie, itself included, so the first is at 100.
  | midpoint     // Those and half of its tie, so a group's mean is 50.

// Returns a number from 0 to 100, which is higher for a better entry.
pub fn Standing.percentile(self, rule: PercentileRule = :midpoint) -> F64 {
  spec tied = @tied_earlier + 1 + @tied_later

  claim is_share(result, @behind, tied, @ahead + tied + @behind, rule)
  claim 0.0 <= result <= 100.0
  claim if rule == :at_or_below and @ahead == 0 { result == 100.0 }
  claim if rule == :below and @behind == 0 { result == 0.0 }

  halves = match rule {
    :below => 2 * @behind
    :at_or_below => 2 * (@behind + @tie_size())
    :midpoint => 2 * @behind + @tie_size()
  }

  // Dividing last rounds only once, so that 7 in 100 is exactly 7. In a group of more than 2^48,
  // the product rounds too, which mustn't move the top off 100 or carry anyone past it.
  if halves == 2 * @group_size() { return 100.0 }
  min(50.0 * F64(halves) / F64(@group_size()), 100.0)
}

// The percentile is the share of the group that the rule counts, apart from rounding. `tied`
// includes the entry itself.
pub spec fn is_share(
  percentile: F64,
  worse: Int,
  tied: Int,
  size: Int,
  rule: PercentileRule,
) -> Bool {
  if worse < 0 or tied < 1 or size < worse + tied or size > Int.max_value() { return false }
  counted = match rule {
    :below => F64(worse)
    :at_or_below => F64(worse) + F64(tied)
    :midpoint => F64(worse) + F64(tied) / 2.0
  }

  0.0 <= percentile and (percentile - 100.0 * (counted / F64(size))).abs() <= 1e-12
}
