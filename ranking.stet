// Ranks, percentiles, tiers and prizes for entries that may tie.
//
// Each ranking call returns a list with one answer for each entry, at that entry's index. The
// answer for an unrankable entry is none, and that entry isn't counted in any other's. Entries
// compete only with those for which `group` returns an equal key, and `group` is only asked about
// rankable ones.
//
// A group of up to 64 rankable entries, counting a newcomer, fails the call exactly if the
// comparison is inconsistent in it. A larger group only gets quick checks. They always notice one
// entry that ties with all the others though those differ, but can miss two, so see
// `check_consistent`.

pub module

part parts/checks, parts/comparison, parts/definitions, parts/groups, parts/lineup
part parts/newcomers, parts/prize_definitions, parts/purse, parts/standing, parts/tier

part proofs/counting, proofs/fair_prizes, proofs/groups, proofs/lineup, proofs/newcomer
part proofs/newcomer_prizes, proofs/pairs, proofs/percentile, proofs/prizes, proofs/purse
part proofs/tier, proofs/wildcards

// Returns each entry's rank.
pub fn ranks<Entry, Group: Key + Copy>(
  entries: [Entry],
  compare: fn(Entry, Entry) -> Comparison,
  convention: Convention,
  group: fn(Entry) -> Group = one_group,
) -> List<Rank?> fails InconsistentComparison {
  standings(entries, compare, group).map(standing => standing?.rank(convention))
}

// Returns each entry's percentile, from 0 to 100, which is higher for a better entry.
pub fn percentiles<Entry, Group: Key + Copy>(
  entries: [Entry],
  compare: fn(Entry, Entry) -> Comparison,
  rule: PercentileRule = :midpoint,
  group: fn(Entry) -> Group = one_group,
) -> List<F64?> fails InconsistentComparison {
  standings(entries, compare, group).map(standing => standing?.percentile(rule))
}

// Divides each group into `count` tiers, and returns each entry's. The best tier is 1.
pub fn tiers<Entry, Group: Key + Copy>(
  entries: [Entry],
  compare: fn(Entry, Entry) -> Comparison,
  count: TierCount,
  ties: TieRule,
  group: fn(Entry) -> Group = one_group,
) -> List<Int?> fails InconsistentComparison {
  standings(entries, compare, group).map(standing => standing?.tier(count, ties))
}

// Returns where each entry stands. To show several numbers for each, call this once and ask each
// Standing for them.
pub fn standings<Entry, Group: Key + Copy>(
  entries: [Entry],
  compare: fn(Entry, Entry) -> Comparison,
  group: fn(Entry) -> Group = one_group,
) -> List<Standing?> fails InconsistentComparison {
  claim if orders_each_group(entries, compare, group) { succeeds }
  claim if succeeds { marks_unrankable(result, entries, compare) }
  claim if succeeds { are_in_acceptable_groups(entries, compare, group) }

  // A consistent group is ranked right, even if a large one beside it hides a contradiction.
  claim if succeeds { all_stand_right(result, entries, compare, group) }
  claim if succeeds { all_are_placed_right(result, entries, compare, group) }
  claim if fails InconsistentComparison { first, second } {
    are_to_blame(entries, first, second, compare, group)
  }

  groups = members_by_group(entries, compare, group)
  var found = List<Standing?>.filled(entries.size, none)
  for key, members in groups {
    invariant answers_all_but(_rest, found, entries, compare, group)
    invariant all_stand_right(found, entries, compare, group)

    proof members_are_listed(entries, key, compare, group)
    rank_group(entries, members, edit found, compare)
  }

  proof all_places_respect_the_comparison(found, entries, compare, group)
  found
}

// Returns the rank that each newcomer would get if it alone were added after the last entry.
pub fn newcomer_ranks<Entry, Group: Key + Copy>(
  entries: [Entry],
  newcomers: [Entry],
  compare: fn(Entry, Entry) -> Comparison,
  convention: Convention,
  group: fn(Entry) -> Group = one_group,
) -> List<Rank?> fails InconsistentComparison {
  newcomer_standings(entries, newcomers, compare, group).map(standing => standing?.rank(convention))
}

// Returns where each newcomer would stand if it alone were added after the last entry. Each call
// sorts the groups that its newcomers join, so ask about many in one call.
pub fn newcomer_standings<Entry, Group: Key + Copy>(
  entries: [Entry],
  newcomers: [Entry],
  compare: fn(Entry, Entry) -> Comparison,
  group: fn(Entry) -> Group = one_group,
) -> List<Standing?> fails InconsistentComparison {
  spec all_fit = all_fit_in(entries, newcomers, compare, group)

  claim if succeeds { marks_unrankable(result, newcomers, compare) }
  claim if succeeds { join_acceptable_groups(entries, newcomers, compare, group) }
  claim if all_fit {
    succeeds and would_all_stand(result, entries, newcomers, compare, group)
  }

  groups = members_by_group(entries, compare, group)
  var joined_groups = Map<Group, JoinedGroup>(), found = List<Standing?>()
  for index, newcomer in newcomers {
    invariant marks_unrankable(found, newcomers[..index], compare)
    invariant join_acceptable_groups(entries, newcomers[..index], compare, group)
    invariant if all_fit { would_all_stand(found, entries, newcomers, compare, group) }
    invariant every _, joined in joined_groups { joined.lineup.is_in_range(entries.size) }
    invariant every key, joined in joined_groups { joined.is_for(key, entries, compare, group) }

    if not is_rankable(newcomer, compare) {
      found.push(none)
      continue
    }

    proof newcomer_finds_its_group(entries, groups, newcomer, compare, group)
    key = group(newcomer)
    edit joined = joined_groups.get_or_insert_by(key, () => {
      JoinedGroup.new(entries, groups.get(key) else [], compare)
    })

    found.push(joined.place(entries, newcomer, entries.size + index, compare))
  }

  found
}

// Shares out each group's prize list, which has whole amounts, first place first. Those who tie
// pool their places' prizes. An ineligible entry gets 0 and takes up no prize place. `prize_list`
// is given a group's key, so without groups, write `_ => [100, 50]`.
//
// In a group of more than 64, this doesn't try every pair. So if you wrote the comparison by hand,
// call `check_consistent` first.
pub fn prizes<Entry, Group: Key + Copy>(
  entries: [Entry],
  compare: fn(Entry, Entry) -> Comparison,
  prize_list: fn(Group) -> List<Int>,
  odd_units: OddUnitRule,
  group: fn(Entry) -> Group = one_group,
  is_eligible: fn(Entry) -> Bool = everyone,
) -> Payout<Group> fails InconsistentComparison | BadPrizeList {
  claim if succeeds { marks_unrankable(result.amounts, entries, compare) }
  claim if succeeds { are_in_acceptable_groups(entries, compare, group) }
  claim if succeeds {
    are_due(result.amounts, entries, compare, prize_list, odd_units, group, is_eligible)
  }

  // Whatever the comparison, each group's list is accounted for, and none is overspent.
  claim if succeeds {
    has_each_group(result.unpaid, entries, compare, group)
      and accounts_balance(result.amounts, result.unpaid, entries, compare, prize_list, group)
  }

  claim if fails InconsistentComparison { first, second } {
    are_to_blame(entries, first, second, compare, group)
  }

  claim if fails BadPrizeList { place } {
    have_a_list_bad_at(place, entries, compare, prize_list, group)
  }

  groups = members_by_group(entries, compare, group)
  var amounts = List<Int?>.filled(entries.size, none), unpaid = List<Unpaid<Group>>()
  for key, members in groups {
    invariant answers_all_but(_rest, amounts, entries, compare, group)
    invariant has_each_group_but(_rest, unpaid, groups)
    invariant are_due(amounts, entries, compare, prize_list, odd_units, group, is_eligible)
    invariant accounts_balance(amounts, unpaid, entries, compare, prize_list, group)

    spec before = amounts
    proof members_are_listed(entries, key, compare, group)
    prove is_member(entries, members[0], key, compare, group)
    amount =
      pay_group(entries, key, members, edit amounts, compare, prize_list, odd_units, is_eligible)
    proof other_accounts_are_kept(before, amounts, unpaid, key, entries, compare, prize_list, group)
    unpaid.push(Unpaid { key, amount })
  }

  Payout { amounts, unpaid }
}

// Returns the amount that each newcomer would get if it alone were added after the last entry. Only
// the groups that rankable newcomers join are sorted, and only their lists are asked for.
//
// As with `prizes`, call `check_consistent` first if a group is large and you wrote the comparison
// by hand. To check a newcomer, add it to the entries.
pub fn newcomer_prizes<Entry, Group: Key + Copy>(
  entries: [Entry],
  newcomers: [Entry],
  compare: fn(Entry, Entry) -> Comparison,
  prize_list: fn(Group) -> List<Int>,
  odd_units: OddUnitRule,
  group: fn(Entry) -> Group = one_group,
  is_eligible: fn(Entry) -> Bool = everyone,
) -> List<Int?> fails InconsistentComparison | BadPrizeList {
  spec all_fit = all_fit_in(entries, newcomers, compare, group)

  claim if succeeds { marks_unrankable(result, newcomers, compare) }
  claim if succeeds { join_acceptable_groups(entries, newcomers, compare, group) }
  claim if succeeds { have_good_lists(newcomers, compare, prize_list, group) }
  claim if succeeds and all_fit {
    would_be_due(result, entries, newcomers, compare, prize_list, odd_units, group, is_eligible)
  }

  claim if fails InconsistentComparison(_) { not all_fit }
  claim if fails BadPrizeList { place } {
    have_a_list_bad_at(place, newcomers, compare, prize_list, group)
  }

  groups = members_by_group(entries, compare, group)
  var contests = Map<Group, Contest>(), amounts = List<Int?>()
  for index, newcomer in newcomers {
    invariant marks_unrankable(amounts, newcomers[..index], compare)
    invariant join_acceptable_groups(entries, newcomers[..index], compare, group)
    invariant have_good_lists(newcomers[..index], compare, prize_list, group)
    invariant if all_fit {
      would_be_due(amounts, entries, newcomers, compare, prize_list, odd_units, group, is_eligible)
    }

    invariant every _, contest in contests { contest.is_well_formed(entries.size) }
    invariant every key, contest in contests {
      contest.joined.is_for(key, entries, compare, group)
        and contest.pays_from(prize_list(key), entries, is_eligible)
    }

    if not is_rankable(newcomer, compare) {
      amounts.push(none)
      continue
    }

    proof newcomer_finds_its_group(entries, groups, newcomer, compare, group)
    key = group(newcomer)
    edit contest = contests.get_or_insert_by(key, () => {
      joined = JoinedGroup.new(entries, groups.get(key) else [], compare)
      purse = Purse.new(prize_list(key), entries, joined.lineup, is_eligible)
      Contest { joined, purse }
    })

    // An ineligible newcomer is placed too, so that it's refused whenever its rank would be.
    standing = contest.joined.place(entries, newcomer, entries.size + index, compare)
    proof if all_fit {
      list = prize_list(key)
      newcomer_is_told_its_due(
        entries, contest, newcomer, standing, list, odd_units, compare, group, is_eligible,
      )
    }

    amounts.push(
      if is_eligible(newcomer) { contest.purse.share_of_newcomer(standing, odd_units) } else { 0 }
    )
  }

  amounts
}

// Fails exactly if the comparison is inconsistent in some group, however large. It tries every pair
// in each group, so its time grows with the square of a group's size.
pub fn check_consistent<Entry, Group: Key + Copy>(
  entries: [Entry],
  compare: fn(Entry, Entry) -> Comparison,
  group: fn(Entry) -> Group = one_group,
) fails InconsistentComparison {
  claim succeeds == orders_each_group(entries, compare, group)
  claim if fails InconsistentComparison { first, second } {
    are_to_blame(entries, first, second, compare, group)
  }

  groups = members_by_group(entries, compare, group)
  for key, members in groups {
    invariant every done, _ in groups {
      _rest.has(done) or have_one_order(entries, members_of(entries, done, compare, group), compare)
    }

    proof members_are_listed(entries, key, compare, group)
    proof if orders_each_group(entries, compare, group) {
      group_has_one_order(entries, key, compare, group)
    }

    lineup = line_up(entries, members, compare)
    proof same_members_have_one_order(entries, members, lineup.order, compare)
    lineup.check_every_pair(entries, compare)
  }
}

// The default for `group`, under which all entries compete with each other.
pub fn one_group<Entry>(_entry: Entry) -> Bool { true }

// The default for `is_eligible`, under which any rankable entry can win a prize.
pub fn everyone<Entry>(_entry: Entry) -> Bool { true }
