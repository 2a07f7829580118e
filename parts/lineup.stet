// Puts one group in order and finds its ties. Only indexes move, and never the entries.

part of ranking

type Lineup {
  // The indexes of the group's entries, best first. Equal ones keep the order that they had.
  order: List<Int>,
  // Tie number t is order[bounds[t]..bounds[t + 1]]. An entry that equals no other is a tie of one.
  bounds: List<Int>,
}

// Lines up a group, and tries every pair if it's small. `group_size` counts any newcomer too.
fn checked_lineup<Entry>(
  entries: [Entry],
  members: [Int],
  group_size: Int,
  compare: fn(Entry, Entry) -> Comparison,
) -> Lineup fails InconsistentComparison {
  proved require are_indexes(members, entries.size)

  claim if succeeds {
    is_permutation(result.order, members) and result.is_in_range(entries.size)
  }

  claim if have_one_order(entries, members, compare) and are_members(entries, members, compare) {
    succeeds and result.is_of(entries, members, compare)
  }

  claim if succeeds and are_members(entries, members, compare) {
    not are_spoiled(entries, members, compare)
  }

  claim if succeeds and counts_as_small(group_size) {
    have_one_order(entries, members, compare)
      and result.agrees_up_to(result.order.size, entries, compare)
  }

  claim if fails InconsistentComparison { first, second } {
    members.has(first) and members.has(second)
  }

  lineup = line_up(entries, members, compare)
  if is_small_group(group_size) {
    lineup.check_every_pair(entries, compare)
    proof one_order_is_not_spoiled(entries, members, compare)
  } else {
    lineup.check_first_tie(entries, compare)
    proof if are_members(entries, members, compare) {
      tried_lineup_is_not_spoiled(entries, members, lineup, compare)
    }
  }

  lineup
}

fn line_up<Entry>(
  entries: [Entry],
  members: [Int],
  compare: fn(Entry, Entry) -> Comparison,
) -> Lineup fails InconsistentComparison {
  proved require are_indexes(members, entries.size)

  claim if succeeds {
    is_permutation(result.order, members) and result.is_in_range(entries.size)
  }

  claim if have_one_order(entries, members, compare) and are_members(entries, members, compare) {
    succeeds and result.is_of(entries, members, compare)
  }

  claim if succeeds {
    are_ties(entries, result.order, result.bounds, compare)
      and no_wildcard_after_first_tie(
        entries, result.order, result.bounds, result.order.size, compare,
      )
  }

  claim if succeeds { tie_with_themselves(entries, result.order, compare) }
  claim if fails InconsistentComparison { first, second } {
    members.has(first) and members.has(second)
  }

  var order = copy members
  prove every index in order { 0 <= index < entries.size }
  order.sort_with((i, j) => compare(entries[i], entries[j]) == :better)

  // The sorted indexes are still the members, so they have one order too.
  proof if have_one_order(entries, members, compare) {
    same_members_have_one_order(entries, members, order, compare)
  }

  bounds = find_ties(entries, order, compare)
  Lineup { order, bounds }
}

// Returns the position in `order` where each tie starts, and then the size of `order`.
fn find_ties<Entry>(
  entries: [Entry],
  order: [Int],
  compare: fn(Entry, Entry) -> Comparison,
) -> List<Int> fails InconsistentComparison {
  proved require are_indexes(order, entries.size)

  // This stands alone so that it's also known for a comparison that has effects.
  claim if succeeds { are_bounds(result, order.size) }

  claim if succeeds { are_ties(entries, order, result, compare) }
  claim if succeeds {
    no_wildcard_after_first_tie(entries, order, result, order.size, compare)
  }

  claim if have_one_order(entries, order, compare) and is_in_order(entries, order, compare) {
    succeeds
  }

  claim if succeeds { tie_with_themselves(entries, order, compare) }
  claim if fails InconsistentComparison { first, second } { order.has(first) and order.has(second) }

  var bounds: List<Int> = [0], start = 0
  for at, index in order {
    invariant are_bounds(bounds, start)
    invariant are_ties(entries, order, bounds, compare)
    invariant no_wildcard_after_first_tie(entries, order, bounds, at, compare)
    invariant 0 <= start < max(at, 1)
    invariant every done in start..at {
      between(entries, order[start], order[done], compare) == :tied
    }

    check_ties_with_itself(entries[index], index, compare)
    if at == 0 { continue }

    // An entry joins a tie if it equals that tie's first entry and loses to the previous tie's.
    // With near misses, that keeps equal scores together, but two entries of a tie may still
    // differ.
    if compare(entries[order[start]], entries[index]) == :tied {
      if bounds.size > 1 {
        check_beats(entries, order[bounds[bounds.size - 2]], index, compare)
      }

      continue
    }

    check_beats(entries, order[at - 1], index, compare)
    bounds.push(at)
    start = at
  }

  if not order.is_empty() { bounds.push(order.size) }
  bounds
}

// Writes each member's standing at its entry's index.
fn Lineup.write_standings(self, edit standings: [Standing?]) {
  spec is_sound = are_bounds(@bounds, @order.size) and @order.all_distinct(index => index)

  proved require @is_in_range(standings.size)

  claim standings.size == (old standings).size
  claim every index in 0..standings.size {
    @order.has(index) or standings[index] == (old standings)[index]
  }

  claim if is_sound { @has_written(standings, @order.size) }

  for tie in 0..@bounds.size - 1 {
    start = @bounds[tie]
    end = @bounds[tie + 1]
    for at in start..end {
      standings[@order[at]] = Standing {
        ahead: start,
        distinct_ahead: tie,
        tied_earlier: at - start,
        tied_later: end - at - 1,
        behind: @order.size - end,
      }
    }
  }
}

// Returns where a rankable newcomer would stand if it were passed after all the entries. A failure
// calls it by `index`.
fn Lineup.standing_of_newcomer<Entry>(
  self,
  entries: [Entry],
  newcomer: Entry,
  index: Size,
  compare: fn(Entry, Entry) -> Comparison,
) -> Standing fails InconsistentComparison {
  spec can_be_placed = @is_sound(entries, compare)
    and follows_the_order(entries, @order, newcomer, compare)
    and is_mutual(entries, @order, newcomer, compare)
    and compare(newcomer, newcomer) == :tied

  proved require @is_in_range(entries.size)

  claim if can_be_placed {
    succeeds
      and divides(entries, @order, newcomer, result.ahead, @order.size - result.behind, compare)
      and result.distinct_ahead < @bounds.size
      and @bounds[result.distinct_ahead] == result.ahead
      and result.ahead + result.tied_earlier + result.behind == @order.size
      and result.tied_later == 0
  }

  claim if succeeds { result.ahead + result.tied_earlier <= @order.size }
  claim if succeeds
      and counts_as_small(@order.size + 1)
      and @agrees_up_to(@order.size, entries, compare) {
    fits_among(entries, @order, newcomer, compare)
  }

  check_ties_with_itself(newcomer, index, compare)

  starts = @bounds[..@bounds.size - 1]
  tie = starts.partition_point(start => compare(entries[@order[start]], newcomer) == :better)
  start = @bounds[tie]
  var end = start
  if tie < starts.size {
    match compare(entries[@order[start]], newcomer) {
      :tied => end = @bounds[tie + 1]
      :worse => {}
      :better | :incomparable => fail InconsistentComparison { first: @order[start], second: index }
    }
  }

  proof if can_be_placed { newcomer_divides(entries, self, newcomer, tie, end, compare) }

  // The search only saw the first entries of ties. A near miss may do differently against the last,
  // so the newcomer's place has to agree with both ends of each tie around it.
  for near in max(tie - 1, 0)..min(tie + 2, starts.size) {
    for at in [@bounds[near], @bounds[near + 1] - 1] {
      expected: Comparison = if at < start { :worse } else if at < end { :tied } else { :better }
      if compare(newcomer, entries[@order[at]]) != expected {
        fail InconsistentComparison { first: @order[at], second: index }
      }
    }
  }

  if is_small_group(@order.size + 1) {
    check_place(entries, @order, newcomer, index, start, end, compare)
  }

  Standing {
    ahead: start,
    distinct_ahead: tie,
    tied_earlier: end - start,
    tied_later: 0,
    behind: @order.size - end,
  }
}
