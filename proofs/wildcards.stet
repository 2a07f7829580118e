// Why no wildcard spoils a group that passes its checks, however the sort left it.

part of ranking

// None of the first `count` positions has a wildcard, unless it's in the first tie.
spec fn no_wildcard_after_first_tie<Entry: Exact>(
  entries: [Entry],
  order: [Int],
  bounds: [Int],
  count: Int,
  compare: fn(Entry, Entry) -> Comparison,
) -> Bool {
  every at, index in order {
    if bounds.size > 1 and bounds[1] <= at < count {
      not is_wildcard(entries, order, index, compare)
    }
  }
}

// The first tie's entries all do against the last entry as the lineup says.
spec fn Lineup.has_tried_first_tie<Entry: Exact>(
  self,
  entries: [Entry],
  compare: fn(Entry, Entry) -> Comparison,
) -> Bool {
  every at, index in @order {
    if @bounds.size > 1 and at < @bounds[1] {
      between(entries, index, @order[@order.size - 1], compare)
        == if @bounds.size == 2 { :tied } else { :better }
    }
  }
}

proof fn one_order_is_not_spoiled<Entry: Exact>(
  entries: [Entry],
  members: [Int],
  compare: fn(Entry, Entry) -> Comparison,
) {
  require have_one_order(entries, members, compare)
  claim not are_spoiled(entries, members, compare)
}

proof fn tried_lineup_is_not_spoiled<Entry: Exact>(
  entries: [Entry],
  members: [Int],
  lineup: Lineup,
  compare: fn(Entry, Entry) -> Comparison,
) {
  spec order = lineup.order
  spec bounds = lineup.bounds

  require is_permutation(order, members), members.all_distinct(index => index)
  require are_bounds(bounds, order.size), are_ties(entries, order, bounds, compare)
  require no_wildcard_after_first_tie(entries, order, bounds, order.size, compare)
  require lineup.has_tried_first_tie(entries, compare)

  claim not are_spoiled(entries, members, compare)

  if bounds.size > 2 {
    prove every index in members { not is_wildcard(entries, members, index, compare) }
  } else if order.size > 1 {
    first = order[0]
    last = order[order.size - 1]
    prove first != last

    // Every entry has been seen to tie with both ends.
    prove every index in members {
      between(entries, first, index, compare) == :tied
        and between(entries, index, last, compare) == :tied
    }

    // Whichever entry is left out, one end of the tie remains, and all the others tie with it.
    prove every index in members {
      others = members.filter(other => other != index)
      if have_one_order(entries, others, compare) {
        every a in others {
          every b in others { between(entries, a, b, compare) == :tied }
        }
      }
    }
  }
}
