import ranking { TierCount, TieRule, lower_wins }
import ./helpers/runners { Runner, faster }

fn tiers(times: [Int?], count: TierCount, ties: TieRule) -> List<Int?> {
  ranking.tiers(times, (a, b) => lower_wins(a, b), count, ties)
}

test "the rule says where a tie on a boundary goes" {
  times: List<Int?> = [1, 2, 2, 2, 2, 2, 3, 4, none]
  expect tiers(times, 4, :split) == [1, 1, 2, 2, 3, 3, 4, 4, none]
  expect tiers(times, 4, :promote) == [1, 1, 1, 1, 1, 1, 4, 4, none]
  expect tiers(times, 4, :middle) == [1, 2, 2, 2, 2, 2, 4, 4, none]
  expect tiers(times, 4, :demote) == [1, 3, 3, 3, 3, 3, 4, 4, none]
}

test "a tie whose middle is on the boundary goes to the better tier" {
  expect tiers([1, 2, 2, 3], 2, :middle) == [1, 1, 1, 2]
}

test "with more tiers than entries, the last tiers are empty" {
  expect tiers([30, 10, 20], each(3, 4, Int.max_value()), each(TieRule.all)) == [3, 1, 2]
}

test "with more tiers than entries, a tie goes by its rule among the tiers that it reaches" {
  expect tiers([5, 5, 5], 10, :promote) == [1, 1, 1]
  expect tiers([5, 5, 5], 10, :demote) == [3, 3, 3]
  expect tiers([5, 5, 5], 10, :middle) == [2, 2, 2]
  expect tiers([5, 5, 5], 10, :split) == [1, 2, 3]
}

test "there's at least one tier, and one holds everybody" {
  expect TierCount.of(each(0, -1)) is none
  expect tiers([3, 1, 2], 1, each(TieRule.all)) == [1, 1, 1]
}

test "without ties, the tiers are even and the best ones get the spare entries" {
  size = each(0..=24)
  count = each(1..=9)

  // Dealing the entries out like cards gives each tier its size.
  dealt = List.filled_by(size, card => card % count + 1).sorted()
  expect tiers(List.filled_by(size, i => some(i)), count, each(TieRule.all))
    == dealt.map(tier => some(tier))
}

type FewTiers = Int where 1 <= it <= 6

test "faster runners get no worse a tier, and only `split` parts equal ones" (
  runners: List<Runner>,
  count: FewTiers,
  ties: TieRule,
) {
  found = ranking.tiers(runners, faster, count, ties, it => it.heat)
  for i, a in runners {
    for j, b in runners {
      (some(a_time), some(b_time)) = (a.seconds, b.seconds) else continue
      if a.heat != b.heat { continue }
      (some(a_tier), some(b_tier)) = (found[i], found[j]) else panic("both have a time")
      expect 1 <= a_tier <= count
      if a_time < b_time { expect a_tier <= b_tier }
      if a_time == b_time and ties != :split { expect a_tier == b_tier }
    }
  }
}

test "each group gets tiers of its own" {
  times = [1, 101, 2, 102, 3, 4]
  expect ranking.tiers(times, (a, b) => lower_wins(a, b), 2, :promote, group: time => time / 100)
    == [1, 1, 1, 2, 2, 2]
}
