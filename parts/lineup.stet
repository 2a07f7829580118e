// Puts one group in order and finds its ties. Only indexes move, and never the entries.

part of ranking

type Lineup {
  // The indexes of the group's entries, best first. Equal ones keep the order that they had.
  order: List<Int>,
  // Tie number t is order[bounds[t]..bounds[t + 1]]. An entry that equals no other is a tie of one.
  bounds: List<Int>,
}

fn Lineup.tie_count(self) -> Int { @bounds.size - 1 }

fn Lineup.is_one_tie(self) -> Bool { @tie_count() == 1 }

fn line_up<Entry>(
  entries: [Entry],
  members: [Int],
  compare: fn(Entry, Entry) -> Comparison,
) -> Lineup fails InconsistentComparison {
  proved require are_indexes(members, entries.size)

  claim if succeeds {
    is_permutation(result.order, members) and result.is_in_range(entries.size)
  }

  claim if have_one_order(entries, members, compare) and are_members(entries, members, compare) {
    succeeds and result.is_of(entries, members, compare)
  }

  claim if succeeds {
    are_ties(entries, result.order, result.bounds, compare)
      and no_wildcard_after_first_tie(
        entries, result.order, result.bounds, result.order.size, compare,
      )
  }

  claim if succeeds { tie_with_themselves(entries, result.order, compare) }
  claim if fails InconsistentComparison { first, second } {
    members.has(first) and members.has(second)
  }

  var order = copy members
  prove every index in order { 0 <= index < entries.size }
  order.sort_with((i, j) => compare(entries[i], entries[j]) == :better)

  // The sorted indexes are still the members, so they have one order too.
  proof if have_one_order(entries, members, compare) {
    same_members_have_one_order(entries, members, order, compare)
  }

  bounds = find_ties(entries, order, compare)
  Lineup { order, bounds }
}

// Returns the position in `order` where each tie starts, and then the size of `order`.
fn find_ties<Entry>(
  entries: [Entry],
  order: [Int],
  compare: fn(Entry, Entry) -> Comparison,
) -> List<Int> fails InconsistentComparison {
  proved require are_indexes(order, entries.size)

  // This stands alone so that it's also known for a comparison that has effects.
  claim if succeeds { are_bounds(result, order.size) }

  claim if succeeds { are_ties(entries, order, result, compare) }
  claim if succeeds {
    no_wildcard_after_first_tie(entries, order, result, order.size, compare)
  }

  claim if have_one_order(entries, order, compare) and is_in_order(entries, order, compare) {
    succeeds
  }

  claim if succeeds { tie_with_themselves(entries, order, compare) }
  claim if fails InconsistentComparison { first, second } { order.has(first) and order.has(second) }

  var bounds: List<Int> = [0], start = 0
  for at, index in order {
    invariant are_bounds(bounds, start)
    invariant are_ties(entries, order, bounds, compare)
    invariant no_wildcard_after_first_tie(entries, order, bounds, at, compare)
    invariant 0 <= start < max(at, 1)
    invariant every done in start..at {
      between(entries, order[start], order[done], compare) == :tied
    }

    check_ties_with_itself(entries[index], index, compare)
    if at == 0 { continue }

    // An entry joins a tie if it equals that tie's first entry and loses to the previous tie's.
    // With near misses, that keeps equal scores together, but two entries of a tie may still
    // differ.
    if compare(entries[order[start]], entries[index]) == :tied {
      if bounds.size > 1 {
        check_beats(entries, order[bounds[bounds.size - 2]], index, compare)
      }

      continue
    }

    check_beats(entries, order[at - 1], index, compare)
    bounds.push(at)
    start = at
  }

  if not order.is_empty() { bounds.push(order.size) }
  bounds
}

// Writes each member's standing at its entry's index.
fn Lineup.write_standings(self, edit standings: [Standing?]) {
  spec is_sound = are_bounds(@bounds, @order.size) and @order.all_distinct(index => index)

  proved require @is_in_range(standings.size)

  claim standings.size == (old standings).size
  claim every index in 0..standings.size {
    @order.has(index) or standings[index] == (old standings)[index]
  }

  claim if is_sound { @has_written(standings, @order.size) }

  for tie in 0..@tie_count() {
    start = @bounds[tie]
    end = @bounds[tie + 1]
    for at in start..end {
      standings[@order[at]] = Standing {
        ahead: start,
        distinct_ahead: tie,
        tied_earlier: at - start,
        tied_later: end - at - 1,
        behind: @order.size - end,
      }
    }
  }
}
