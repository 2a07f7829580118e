// Places newcomers in a group. Both `newcomer_standings` and `newcomer_prizes` go through here.

part of ranking

// A group that newcomers join. It's lined up once, however many they are.
type JoinedGroup {
  // The indexes of its rankable entries, in rising order, which only the claims need.
  members: ProofOnly<List<Int>>,
  lineup: Lineup,
  // Whether `check_outsider` has tried a newcomer against the whole group.
  has_tried_outsider: Bool = false,
}

fn JoinedGroup.new<Entry>(
  entries: [Entry],
  members: [Int],
  compare: fn(Entry, Entry) -> Comparison,
) -> JoinedGroup fails InconsistentComparison {
  proved require are_indexes(members, entries.size)

  claim if succeeds {
    result.members == members and result.lineup.is_in_range(entries.size)
  }

  claim if are_members(entries, members, compare) {
    if succeeds {
      result.is_checked(entries, compare)
    } else {
      not have_one_order(entries, members, compare)
    }
  }

  lineup = checked_lineup(entries, members, members.size + 1, compare)
  JoinedGroup { members: proof_only(members), lineup }
}

// Returns where a rankable newcomer would stand if it were passed after all the entries. A failure
// calls it by `index`. Without `inline`, a newcomer to one large tie takes 2% more work.
inline fn JoinedGroup.place<Entry>(
  edit self,
  entries: [Entry],
  newcomer: Entry,
  index: Size,
  compare: fn(Entry, Entry) -> Comparison,
) -> Standing fails InconsistentComparison {
  spec was_checked = (old self).is_checked(entries, compare)
  spec fits = have_one_order(entries + [newcomer], (old @members) + [entries.size], compare)

  proved require @lineup.is_in_range(entries.size)

  claim @members == old @members and identical(@lineup, old @lineup)
  claim if succeeds { result.ahead + result.tied_earlier <= @lineup.order.size }
  claim if was_checked and fits {
    succeeds
      and result.counts(entries, @members, newcomer, entries.size, compare)
      and @lineup.has_place_for(newcomer, result, entries, compare)
  }

  claim if was_checked and succeeds and counts_as_small(@members.size + 1) { fits }

  check_ties_with_itself(newcomer, index, compare)
  proof if was_checked and fits {
    members_keep_their_order(entries, @members, newcomer, compare)
    newcomer_follows(entries, @members, @lineup, newcomer, compare)
  }

  standing = @lineup.standing_of_newcomer(entries, newcomer, index, compare)
  @check_standing(entries, newcomer, index, standing, compare)

  proof if was_checked and fits {
    positions_are_counts(entries, @members, @lineup, standing, newcomer, entries.size, compare)
  }

  proof if was_checked and counts_as_small(@members.size + 1) {
    placed_newcomer_fits_among(entries, @lineup, newcomer, standing, compare)
    newcomer_keeps_one_order(entries, @members, @lineup.order, newcomer, compare)
  }

  standing
}

// Finds the newcomer's place by a binary search of the ties' first entries.
fn Lineup.standing_of_newcomer<Entry>(
  self,
  entries: [Entry],
  newcomer: Entry,
  index: Size,
  compare: fn(Entry, Entry) -> Comparison,
) -> Standing fails InconsistentComparison {
  spec can_be_placed =
    @is_sound(entries, compare) and follows_the_order(entries, @order, newcomer, compare)

  proved require @is_in_range(entries.size)

  claim if succeeds { @has_room_for(result) }
  claim if can_be_placed {
    succeeds and @has_place_for(newcomer, result, entries, compare)
  }

  starts = @bounds[..@tie_count()]
  tie = starts.partition_point(start => compare(entries[@order[start]], newcomer) == :better)
  start = @bounds[tie]
  joins_tie = tie < starts.size and @checked_joins_tie(tie, entries, newcomer, index, compare)
  end = if joins_tie { @bounds[tie + 1] } else { start }
  proof if can_be_placed { newcomer_divides(entries, self, newcomer, tie, end, compare) }

  Standing {
    ahead: start,
    distinct_ahead: tie,
    tied_earlier: end - start,
    tied_later: 0,
    behind: @order.size - end,
  }
}
