// The rules in NOTES.md, as claims about the public functions. Users can't import this file.
import ./ranking {
  Comparison, Convention, OddUnitRule, Payout, PercentileRule, Rank, Standing, TierCount, TieRule,
}

// An entry carries its result against every other, so these stand for all comparisons.
pub data Entry { number: Int, group: Int, results: List<Comparison>, is_eligible: Bool }

fn compare(a: Entry, b: Entry) -> Comparison { a.results.get(b.number) else :incomparable }

fn group(entry: Entry) -> Int { entry.group }

pub fn ranks(entries: [Entry], convention: Convention) -> List<Rank?> {
  claim never panics
  claim if succeeds { ranking.marks_unrankable(result, entries, compare) }
  claim if ranking.orders_each_group(entries, compare, group) {
    succeeds and every i in 0..entries.size {
      every j in 0..entries.size {
        if ranking.are_rivals(entries, i, j, compare, group) {
          result[i] is some(a) and result[j] is some(b) and match compare(entries[i], entries[j]) {
            :better => a < b
            :worse => a > b
            :tied => if convention == :ordinal { (a < b) == (i < j) } else { a == b }
            :incomparable => false
          }
        }
      }
    }
  }

  claim if ranking.orders_each_group(entries, compare, group) {
    succeeds and every index, entry in entries {
      if result[index] is some(rank) {
        rank.units == rank_in_tenths(entries, members(entries, entry.group), index, convention)
      }
    }
  }

  // Whatever the comparison, any ranks in a small group agree with it.
  claim if succeeds {
    every i in 0..entries.size {
      every j in 0..entries.size {
        if ranking.are_rivals(entries, i, j, compare, group)
            and ranking.is_in_a_small_group(entries, i, compare, group) {
          result[i] is some(a) and result[j] is some(b) and match compare(entries[i], entries[j]) {
            :better => a < b
            :worse => a > b
            :tied => convention == :ordinal or a == b
            :incomparable => false
          }
        }
      }
    }
  }

  claim if muddles_a_small_group(entries) or spoils_a_group(entries, entries) { fails }

  ranking.ranks(entries, compare, convention, group)
}

spec fn muddles_a_small_group(entries: [Entry]) -> Bool {
  any index in 0..entries.size {
    ranking.is_in_a_small_group(entries, index, compare, group)
      and not ranking.orders_its_group(entries, index, compare, group)
  }
}

// A wildcard spoils the group of one of those who are asked about, however large it is.
spec fn spoils_a_group(entries: [Entry], asked: [Entry]) -> Bool {
  any entry in asked { ranking.has_a_spoiled_group(entries, entry, compare, group) }
}

spec fn members(entries: [Entry], key: Int) -> [Int] {
  ranking.members_of(entries, key, compare, group)
}

// Each convention's definition. A fractional rank is halfway between its tie's first and last
// places.
spec fn rank_in_tenths(entries: [Entry], rivals: [Int], index: Int, convention: Convention) -> Int {
  entry = entries.get(index) else return 0
  first = 1 + ranking.count_that_are(:better, entries, rivals, entry, compare)
  own = first + ranking.count_tied_before(index, entries, rivals, entry, compare)
  last = own + ranking.count_tied_after(index, entries, rivals, entry, compare)
  match convention {
    :competition => 10 * first
    :dense => 10 * (1 + ranking.count_better_ties(entries, rivals, entry, compare))
    :ordinal => 10 * own
    :fractional => 5 * (first + last)
  }
}

// In each group, the fractional ranks add up to the same total as the ordinal ones.
pub proof fn totals_agree(entries: [Entry], key: Int) {
  spec rivals = members(entries, key)

  require ranking.orders_each_group(entries, compare, group)

  claim rivals.sum(index => rank_in_tenths(entries, rivals, index, :fractional))
    == rivals.sum(index => rank_in_tenths(entries, rivals, index, :ordinal))

  // Each tied pair is counted once from its earlier entry, and once from its later one.
  sum_by_rows_or_columns(
    rivals,
    rivals,
    (late, early) => Int(ranking.between(entries, early, late, compare) == :tied and early < late),
    late => tied_before(entries, rivals, late),
    early => tied_after(entries, rivals, early),
  )

  sum_same(
    rivals,
    index => rank_in_tenths(entries, rivals, index, :fractional)
      + 5 * tied_before(entries, rivals, index),
    index => rank_in_tenths(entries, rivals, index, :ordinal)
      + 5 * tied_after(entries, rivals, index),
  )
}

spec fn tied_before(entries: [Entry], rivals: [Int], index: Int) -> Int {
  entry = entries.get(index) else return 0
  ranking.count_tied_before(index, entries, rivals, entry, compare)
}

spec fn tied_after(entries: [Entry], rivals: [Int], index: Int) -> Int {
  entry = entries.get(index) else return 0
  ranking.count_tied_after(index, entries, rivals, entry, compare)
}

pub fn percentiles(entries: [Entry], rule: PercentileRule) -> List<F64?> {
  claim never panics
  claim if muddles_a_small_group(entries) or spoils_a_group(entries, entries) { fails }
  claim if succeeds { ranking.marks_unrankable(result, entries, compare) }

  // Rounding never parts equal entries, or brings different ones together.
  claim if ranking.orders_each_group(entries, compare, group) {
    succeeds and every i in 0..entries.size {
      every j in 0..entries.size {
        if ranking.are_rivals(entries, i, j, compare, group) {
          result[i] is some(a) and result[j] is some(b) and match compare(entries[i], entries[j]) {
            :better => a > b
            :worse => a < b
            :tied => a == b
            :incomparable => false
          }
        }
      }
    }
  }

  claim if ranking.orders_each_group(entries, compare, group) {
    succeeds and every index, entry in entries {
      if result[index] is some(percentile) {
        rivals = members(entries, entry.group)
        worse = ranking.count_that_are(:worse, entries, rivals, entry, compare)
        tied = ranking.count_that_are(:tied, entries, rivals, entry, compare)
        ranking.is_share(percentile, worse, tied, rivals.size, rule)
      }
    }
  }

  proof if ranking.orders_each_group(entries, compare, group) {
    ranking.counts_cover_each_group(entries, compare, group)
  }

  prove every a: Standing {
    every b: Standing { ranking.percentiles_agree(a, b, rule) }
  } by {
    ranking.percentiles_follow_places(a, b, rule)
  }

  ranking.percentiles(entries, compare, rule, group)
}

pub fn tiers(entries: [Entry], count: TierCount, ties: TieRule) -> List<Int?> {
  claim never panics
  claim if muddles_a_small_group(entries) or spoils_a_group(entries, entries) { fails }
  claim if succeeds { ranking.marks_unrankable(result, entries, compare) }
  claim if ranking.orders_each_group(entries, compare, group) {
    succeeds and every i in 0..entries.size {
      every j in 0..entries.size {
        if ranking.are_rivals(entries, i, j, compare, group) {
          result[i] is some(a)
            and result[j] is some(b)
            and 1 <= a <= count
            and match compare(entries[i], entries[j]) {
              :better => a <= b
              :worse => a >= b
              :tied => ties == :split or a == b
              :incomparable => false
            }
        }
      }
    }
  }

  // Each entry gets the tier that its tie rule picks.
  claim if ranking.orders_each_group(entries, compare, group) {
    succeeds and every index, entry in entries {
      if result[index] is some(tier) {
        is_picked_tier(tier, entries, members(entries, entry.group), index, count, ties)
      }
    }
  }

  proof if ranking.orders_each_group(entries, compare, group) {
    ranking.counts_cover_each_group(entries, compare, group)
  }

  prove every a: Standing {
    every b: Standing {
      (if ranking.is_ahead_of(a, b) { a.tier(count, ties) <= b.tier(count, ties) })
        and if ranking.share_a_place(a, b) and ties != :split {
          a.tier(count, ties) == b.tier(count, ties)
        }
    }
  }

  ranking.tiers(entries, compare, count, ties, group)
}

spec fn is_picked_tier(
  tier: Int,
  entries: [Entry],
  rivals: [Int],
  index: Int,
  count: TierCount,
  ties: TieRule,
) -> Bool {
  entry = entries.get(index) else return false
  first = ranking.count_that_are(:better, entries, rivals, entry, compare)
  own = first + ranking.count_tied_before(index, entries, rivals, entry, compare)
  last = own + ranking.count_tied_after(index, entries, rivals, entry, compare)
  ranking.tier_holds(tier, ranking.deciding_position(first, own, last, ties), rivals.size, count)
}

// Under `split`, or in a group without ties, the tiers that are returned differ in size by at most
// one, and the best ones are the larger.
pub fn even_tiers(
  entries: [Entry],
  count: TierCount,
  ties: TieRule,
  key: Int,
  tier: Int,
) -> List<Int?> {
  spec rivals = members(entries, key)
  spec is_even = ranking.orders_each_group(entries, compare, group)
    and (ties == :split or has_no_ties(entries, rivals))

  require 1 <= tier <= count

  claim if is_even {
    succeeds
      and rivals.count(index => is_given(result, index, tier))
        == rivals.size / count + Int(tier <= rivals.size % count)
  }

  found = tiers(entries, count, ties)
  proof if is_even {
    ranking.members_are_listed(entries, key, compare, group)
    ranking.group_has_one_order(entries, key, compare, group)
    ranking.tier_gets_its_share(entries, rivals, count, tier, compare)
    prove every index in rivals {
      is_given(found, index, tier) == ranking.tier_holds(
        tier,
        ranking.position_of(entries, rivals, index, compare),
        rivals.size,
        count,
      )
    } by {
      prove 0 <= index < entries.size and entries[index].group == key
      if found[index] is some(given) {
        prove is_picked_tier(given, entries, rivals, index, count, ties)
        if ties != :split {
          prove tied_before(entries, rivals, index) == 0 and tied_after(entries, rivals, index) == 0
        }

        prove ranking.tier_holds(
          given,
          ranking.position_of(entries, rivals, index, compare),
          rivals.size,
          count,
        )
        ranking.one_tier_holds(
          given,
          tier,
          ranking.position_of(entries, rivals, index, compare),
          rivals.size,
          count,
        )
      }
    }
  }

  found
}

spec fn is_given(tiers: [Int?], index: Int, tier: Int) -> Bool {
  0 <= index < tiers.size and tiers[index] is some(given) and given == tier
}

spec fn has_no_ties(entries: [Entry], rivals: [Int]) -> Bool {
  every i in rivals {
    every j in rivals { i == j or ranking.between(entries, i, j, compare) != :tied }
  }
}

// `group` is only asked about rankable entries, so it may rely on their having a score. Even an
// inconsistent comparison causes no panic. These three also get the generic functions' own claims
// proved for these entries.
pub fn standings(entries: [Entry]) -> List<Standing?> {
  claim before group(entry) { compare(entry, entry) != :incomparable }
  claim never panics

  ranking.standings(entries, compare, group)
}

pub fn newcomer_standings(entries: [Entry], newcomers: [Entry]) -> List<Standing?> {
  claim before group(entry) { compare(entry, entry) != :incomparable }
  claim never panics

  ranking.newcomer_standings(entries, newcomers, compare, group)
}

pub fn check_consistent(entries: [Entry]) {
  claim before group(entry) { compare(entry, entry) != :incomparable }
  claim never panics

  ranking.check_consistent(entries, compare, group)
}

// Each newcomer's rank is the one that the definitions give it, once it's the last of the entries.
pub fn newcomer_ranks(entries: [Entry], newcomers: [Entry], convention: Convention) -> List<Rank?> {
  spec can_be_placed = ranking.all_fit_in(entries, newcomers, compare, group)

  claim never panics
  claim if spoils_a_group(entries, newcomers) { fails }
  claim if succeeds { ranking.marks_unrankable(result, newcomers, compare) }
  claim if succeeds {
    every newcomer in newcomers { ranking.fits_in_if_small(entries, newcomer, compare, group) }
  }

  claim if can_be_placed {
    succeeds and every index, newcomer in newcomers {
      joined = entries + [newcomer]
      if result[index] is some(rank) {
        rank.units
          == rank_in_tenths(joined, members(joined, newcomer.group), entries.size, convention)
      }
    }
  }

  prove every newcomer in newcomers {
    every standing: Standing {
      if can_be_placed
          and compare(newcomer, newcomer) != :incomparable
          and ranking.would_stand(standing, entries, newcomer, compare, group) {
        standing.counts(
          entries + [newcomer],
          members(entries + [newcomer], newcomer.group),
          newcomer,
          entries.size,
          compare,
        )
      }
    }
  } by {
    if can_be_placed and compare(newcomer, newcomer) != :incomparable {
      ranking.newcomer_stands_as_last_entry(standing, entries, newcomer, compare, group)
    }
  }

  ranking.newcomer_ranks(entries, newcomers, compare, convention, group)
}

// Asks about one of the newcomers, and then really adds it.
pub fn is_told_its_real_rank(
  entries: [Entry],
  newcomers: [Entry],
  index: Size,
  convention: Convention,
) -> Bool {
  require index < newcomers.size
  claim if ranking.orders_each_group(entries + [newcomers[index]], compare, group)
      and ranking.all_fit_in(entries, newcomers, compare, group) {
    succeeds and result
  }

  told = newcomer_ranks(entries, newcomers, convention)[index]
  told == ranks(entries + [newcomers[index]], convention)[entries.size]
}

fn is_eligible(entry: Entry) -> Bool { entry.is_eligible }

// The groups' prize lists are in a map, which can stand for any choice of them.
fn list_for(lists: Map<Int, List<Int>>, key: Int) -> List<Int> { lists.get(key) else [] }

// Each rankable entry's group has a good list.
spec fn have_good_lists(entries: [Entry], lists: Map<Int, List<Int>>) -> Bool {
  every entry in entries {
    compare(entry, entry) == :incomparable or ranking.is_good_list(lists.get(entry.group) else [])
  }
}

pub fn prizes(entries: [Entry], lists: Map<Int, List<Int>>, odd_units: OddUnitRule) -> Payout<Int> {
  spec can_be_paid =
    ranking.orders_each_group(entries, compare, group) and have_good_lists(entries, lists)

  claim before is_eligible(entry) { compare(entry, entry) != :incomparable }
  claim never panics
  claim if muddles_a_small_group(entries) or not have_good_lists(entries, lists) { fails }
  claim if spoils_a_group(entries, entries) { fails }
  claim if can_be_paid {
    succeeds and every i in 0..entries.size {
      every j in 0..entries.size { are_paid_fairly(result.amounts, entries, i, j, odd_units) }
    }
  }

  payout =
    ranking.prizes(entries, compare, key => list_for(lists, key), odd_units, group, is_eligible)
  prove every i in 0..entries.size {
    every j in 0..entries.size {
      if can_be_paid { are_paid_fairly(payout.amounts, entries, i, j, odd_units) }
    }
  } by {
    if can_be_paid and are_eligible_rivals(entries, i, j) {
      rivals = members(entries, entries[i].group)
      list = lists.get(entries[i].group) else []
      ranking.due_prizes_are_fair(entries, rivals, i, j, list, odd_units, compare, is_eligible)
      ranking.due_prizes_are_fair(entries, rivals, j, i, list, odd_units, compare, is_eligible)
    }
  }

  payout
}

spec fn are_eligible_rivals(entries: [Entry], i: Int, j: Int) -> Bool {
  ranking.are_rivals(entries, i, j, compare, group)
    and entries[i].is_eligible
    and entries[j].is_eligible
}

spec fn are_paid_fairly(
  amounts: [Int?],
  entries: [Entry],
  i: Int,
  j: Int,
  odd_units: OddUnitRule,
) -> Bool {
  if are_eligible_rivals(entries, i, j) {
    amounts.size == entries.size
      and amounts[i] is some(a)
      and amounts[j] is some(b)
      and match compare(entries[i], entries[j]) {
        :better => a >= b
        :worse => a <= b
        :tied => if odd_units == :spread { -1 <= a - b <= 1 } else { a == b }
        :incomparable => false
      }
  }
}

pub fn newcomer_prizes(
  entries: [Entry],
  newcomers: [Entry],
  lists: Map<Int, List<Int>>,
  odd_units: OddUnitRule,
) -> List<Int?> {
  claim before is_eligible(entry) { compare(entry, entry) != :incomparable }
  claim never panics
  claim if spoils_a_group(entries, newcomers) { fails }

  ranking.newcomer_prizes(
    entries,
    newcomers,
    compare,
    key => list_for(lists, key),
    odd_units,
    group,
    is_eligible,
  )
}

// Asks what one of the newcomers would get, and then really adds it.
pub fn is_told_its_real_prize(
  entries: [Entry],
  newcomers: [Entry],
  index: Size,
  lists: Map<Int, List<Int>>,
  odd_units: OddUnitRule,
) -> Bool {
  require index < newcomers.size
  claim if ranking.orders_each_group(entries + [newcomers[index]], compare, group)
      and have_good_lists(entries, lists)
      and have_good_lists(newcomers, lists)
      and ranking.all_fit_in(entries, newcomers, compare, group) {
    succeeds and result
  }

  told = newcomer_prizes(entries, newcomers, lists, odd_units)[index]
  told == prizes(entries + [newcomers[index]], lists, odd_units).amounts[entries.size]
}

// Pays the entries, and then pays them again with one of them improved.
pub fn is_not_paid_less_for_improving(
  entries: [Entry],
  index: Size,
  better: Entry,
  lists: Map<Int, List<Int>>,
  odd_units: OddUnitRule,
) -> Bool {
  spec can_be_paid = improves(entries, index, better) and have_good_lists(entries, lists)

  require index < entries.size
  claim if can_be_paid { succeeds and result }

  var improved = copy entries
  improved[index] = better
  proof if can_be_paid {
    rivals = members(entries, better.group)
    list = lists.get(better.group) else []
    ranking.members_are_listed(entries, better.group, compare, group)
    ranking.newcomer_joins(entries, better, compare, group)
    filter_same(
      range_list(0, entries.size),
      other => ranking.is_member(improved, other, better.group, compare, group),
      other => ranking.is_member(entries, other, better.group, compare, group),
    )
    ranking.improving_never_costs(
      entries, rivals, index, better, list, odd_units, compare, is_eligible,
    )
  }

  was_paid = prizes(entries, lists, odd_units).amounts[index]
  is_paid = prizes(improved, lists, odd_units).amounts[index]
  was_paid is some(before) and is_paid is some(after) and after >= before
}

// `better` beats the entry at this index, and has its group and its eligibility. The comparison is
// consistent with either of them in that place, and with both in the group.
spec fn improves(entries: [Entry], index: Int, better: Entry) -> Bool {
  entry = entries.get(index) else return false
  compare(better, entry) == :better
    and compare(entry, entry) != :incomparable
    and compare(better, better) != :incomparable
    and better.group == entry.group
    and better.is_eligible == entry.is_eligible
    and ranking.orders_each_group(entries, compare, group)
    and ranking.orders_each_group(entries.with_item_at(index, better), compare, group)
    and ranking.fits_in(entries, better, compare, group)
}

// One order across all the entries meets the condition of the claims above, under any grouping.
pub proof fn one_order_is_enough(entries: [Entry], newcomer: Entry) {
  claim if ranking.orders_all_entries(entries, compare) {
    ranking.orders_each_group(entries, compare, group)
  }

  claim if ranking.orders_all_entries(entries + [newcomer], compare) {
    ranking.fits_in(entries, newcomer, compare, group)
  }
}

// The package's own comparisons give one order across all the entries.
pub proof fn scores_compare_consistently(points: [Int?], times: [F64?]) {
  claim ranking.orders_all_entries(points, (a, b) => ranking.higher_wins(a, b))
  claim ranking.orders_all_entries(points, (a, b) => ranking.lower_wins(a, b))
  claim ranking.orders_all_entries(times, (a, b) => ranking.higher_wins(a, b))
  claim ranking.orders_all_entries(times, (a, b) => ranking.lower_wins(a, b))
}

// They point the way that their names say, and can compare any numbers but NaNs.
pub proof fn scores_compare_as_named(a: Int, b: Int, x: F64, y: F64) {
  claim ranking.lower_wins(a, b) == if a < b { :better } else if a > b { :worse } else { :tied }
  claim ranking.higher_wins(a, b) == if a > b { :better } else if a < b { :worse } else { :tied }
  claim (ranking.lower_wins(x, y) == :better) == (x < y)
  claim (ranking.higher_wins(x, y) == :better) == (x > y)
  claim (ranking.lower_wins(x, y) == :incomparable) == (x.is_nan() or y.is_nan())
  claim (ranking.higher_wins(x, y) == :incomparable) == (x.is_nan() or y.is_nan())
}

// A missing score is incomparable, even with itself, so it never takes a place from anyone.
pub proof fn missing_scores_are_unrankable(a: Int?, b: Int?, x: F64?, y: F64?) {
  claim (ranking.lower_wins(a, b) == :incomparable) == (a is none or b is none)
  claim (ranking.higher_wins(a, b) == :incomparable) == (a is none or b is none)
  claim if x is none or y is none {
    ranking.lower_wins(x, y) == :incomparable and ranking.higher_wins(x, y) == :incomparable
  }
}

pub type Mark = seconds(F64) | centimeters(Int)

fn is_time(mark: Mark) -> Bool { mark is :seconds(_) }

fn beats(a: Mark, b: Mark) -> Comparison {
  match (a, b) {
    (:seconds(first), :seconds(second)) => ranking.lower_wins(first, second)
    (:centimeters(first), :centimeters(second)) => ranking.higher_wins(first, second)
    else => :incomparable
  }
}

// A comparison can meet the condition without comparing across groups at all.
pub proof fn events_are_ordered_apart(marks: [Mark]) {
  claim ranking.orders_each_group(marks, beats, is_time)
}
