// Places newcomers in a group. Both `newcomer_standings` and `newcomer_prizes` go through here.

part of ranking

// A group that newcomers join. It's lined up once, however many they are.
type JoinedGroup {
  members: ProofOnly<List<Int>>,
  lineup: Lineup,
  // Whether `check_outsider` has tried a newcomer against the whole group.
  has_tried_outsider: Bool = false,
}

fn JoinedGroup.new<Entry>(
  entries: [Entry],
  members: [Int],
  compare: fn(Entry, Entry) -> Comparison,
) -> JoinedGroup fails InconsistentComparison {
  proved require are_indexes(members, entries.size)

  claim if succeeds {
    result.members == members and result.lineup.is_in_range(entries.size)
  }

  claim if are_members(entries, members, compare) {
    if succeeds {
      result.is_checked(entries, compare)
    } else {
      not have_one_order(entries, members, compare)
    }
  }

  lineup = checked_lineup(entries, members, members.size + 1, compare)
  JoinedGroup { members: proof_only(members), lineup }
}

// Returns where a rankable newcomer would stand if it were passed after all the entries. A failure
// calls it by `index`.
fn JoinedGroup.place<Entry>(
  edit self,
  entries: [Entry],
  newcomer: Entry,
  index: Size,
  compare: fn(Entry, Entry) -> Comparison,
) -> Standing fails InconsistentComparison {
  spec was_checked = (old self).is_checked(entries, compare)
  spec fits = have_one_order(entries + [newcomer], (old @members) + [entries.size], compare)

  proved require @lineup.is_in_range(entries.size)

  claim @members == old @members and identical(@lineup, old @lineup)
  claim if succeeds { result.ahead + result.tied_earlier <= @lineup.order.size }
  claim if was_checked and fits {
    succeeds
      and result.counts(entries, @members, newcomer, entries.size, compare)
      and @lineup.has_place_for(newcomer, result, entries, compare)
  }

  claim if was_checked and succeeds and counts_as_small(@members.size + 1) { fits }

  proof if was_checked and fits {
    members_keep_their_order(entries, @members, newcomer, compare)
    newcomer_follows(entries, @members, @lineup, newcomer, compare)
  }

  standing = @lineup.standing_of_newcomer(entries, newcomer, index, compare)
  @check_outsider(entries, newcomer, index, standing, compare)

  proof if was_checked and fits {
    positions_are_counts(entries, @members, @lineup, standing, newcomer, entries.size, compare)
  }

  proof if was_checked and counts_as_small(@members.size + 1) {
    newcomer_keeps_one_order(entries, @members, @lineup.order, newcomer, compare)
  }

  standing
}

fn Lineup.standing_of_newcomer<Entry>(
  self,
  entries: [Entry],
  newcomer: Entry,
  index: Size,
  compare: fn(Entry, Entry) -> Comparison,
) -> Standing fails InconsistentComparison {
  spec can_be_placed = @is_sound(entries, compare)
    and follows_the_order(entries, @order, newcomer, compare)
    and is_mutual(entries, @order, newcomer, compare)
    and compare(newcomer, newcomer) == :tied

  proved require @is_in_range(entries.size)

  claim if can_be_placed {
    succeeds and @has_place_for(newcomer, result, entries, compare)
  }

  claim if succeeds { result.ahead + result.tied_earlier <= @order.size }
  claim if succeeds
      and counts_as_small(@order.size + 1)
      and @agrees_up_to(@order.size, entries, compare) {
    fits_among(entries, @order, newcomer, compare)
  }

  check_ties_with_itself(newcomer, index, compare)

  starts = @bounds[..@bounds.size - 1]
  tie = starts.partition_point(start => compare(entries[@order[start]], newcomer) == :better)
  start = @bounds[tie]
  var end = start
  if tie < starts.size {
    match compare(entries[@order[start]], newcomer) {
      :tied => end = @bounds[tie + 1]
      :worse => {}
      :better | :incomparable => fail InconsistentComparison { first: @order[start], second: index }
    }
  }

  proof if can_be_placed { newcomer_divides(entries, self, newcomer, tie, end, compare) }

  // The search only saw the first entries of ties. A near miss may do differently against the last,
  // so the newcomer's place has to agree with both ends of each tie around it.
  for near in max(tie - 1, 0)..min(tie + 2, starts.size) {
    for at in [@bounds[near], @bounds[near + 1] - 1] {
      expected: Comparison = if at < start { :worse } else if at < end { :tied } else { :better }
      if compare(newcomer, entries[@order[at]]) != expected {
        fail InconsistentComparison { first: @order[at], second: index }
      }
    }
  }

  if is_small_group(@order.size + 1) {
    check_place(entries, @order, newcomer, index, start, end, compare)
  }

  Standing {
    ahead: start,
    distinct_ahead: tie,
    tied_earlier: end - start,
    tied_later: 0,
    behind: @order.size - end,
  }
}
