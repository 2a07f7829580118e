// Which calls fail when only some of their groups are inconsistent.

import ranking { Comparison, InconsistentComparison, lower_wins }

// The tens digit is the group. The twenties have no order among them, and the others do.
fn tens(number: Int) -> Int { number / 10 }

fn muddles_twenties(a: Int, b: Int) -> Comparison {
  if a != b and tens(a) == 2 { :incomparable } else { lower_wins(a, b) }
}

test "one inconsistent group fails the whole call, whether it comes first or last" {
  (entries, first) = each(([21, 22, 11, 12], 0), ([11, 21, 22, 31], 1), ([11, 12, 21, 22], 2))
  refusal = InconsistentComparison { first, second: first + 1 }
  expect ranking.standings(entries, muddles_twenties, tens) fails refusal
  expect ranking.ranks(entries, muddles_twenties, :dense, tens) fails refusal
  expect ranking.percentiles(entries, muddles_twenties, :below, tens) fails refusal
  expect ranking.tiers(entries, muddles_twenties, 2, :split, tens) fails refusal
}

test "an inconsistent group only fails a call about newcomers if one of them joins it" {
  entries = [11, 21, 22, 13]
  expect ranking.newcomer_ranks(entries, [12, 31], muddles_twenties, :dense, tens) == [2, 1]
  expect ranking.newcomer_ranks(entries, [], muddles_twenties, :dense, tens) == []
  expect ranking.newcomer_ranks(
    entries,
    each([12, 21], [21, 12]),
    muddles_twenties,
    :dense,
    tens,
  ) fails InconsistentComparison { first: 1, second: 2 }
}
