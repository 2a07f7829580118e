// Why a group has one order exactly if every pair agrees with its lineup.

part of ranking

// The entry divides the order at `start` and `end`, whichever way round it's compared.
spec fn holds_place<Entry: Exact>(
  entries: [Entry],
  order: [Int],
  entry: Entry,
  start: Int,
  end: Int,
  compare: fn(Entry, Entry) -> Comparison,
) -> Bool {
  divides(entries, order, entry, start, end, compare) and is_mutual(entries, order, entry, compare)
}

// Given one order, an entry is worse than those before its tie, and equals those in it.
proof fn entry_holds_its_place<Entry: Exact>(
  entries: [Entry],
  lineup: Lineup,
  tie: Int,
  at: Int,
  compare: fn(Entry, Entry) -> Comparison,
) {
  spec order = lineup.order

  require have_one_order(entries, order, compare), lineup.is_sound(entries, compare)
  require 0 <= tie < lineup.bounds.size - 1, lineup.bounds[tie] <= at < lineup.bounds[tie + 1]

  claim 0 <= at < order.size and 0 <= order[at] < entries.size
  claim holds_place(entries, order[..at], entries[order[at]], lineup.bounds[tie], at, compare)

  tie_divides(entries, order, lineup, tie, at, compare)
}

spec fn tie_with_themselves<Entry: Exact>(
  entries: [Entry],
  members: [Int],
  compare: fn(Entry, Entry) -> Comparison,
) -> Bool {
  every index in members { between(entries, index, index, compare) == :tied }
}

// The first position is in an earlier tie than the second.
spec fn Lineup.puts_ahead(self, first: Int, second: Int) -> Bool {
  any bound in @bounds { first < bound <= second }
}

// What the lineup says of the entries at two positions.
spec fn Lineup.outcome(self, first: Int, second: Int) -> Comparison {
  if @puts_ahead(first, second) {
    :better
  } else if @puts_ahead(second, first) {
    :worse
  } else {
    :tied
  }
}

// The comparison says what the lineup does of any two of the first `count` positions.
spec fn Lineup.agrees_up_to<Entry: Exact>(
  self,
  count: Int,
  entries: [Entry],
  compare: fn(Entry, Entry) -> Comparison,
) -> Bool {
  count <= @order.size and every late in 0..count {
    every early in 0..late {
      between(entries, @order[early], @order[late], compare) == @outcome(early, late)
        and between(entries, @order[late], @order[early], compare) == @outcome(late, early)
    }
  }
}

// If these members and a newcomer make a small group, every pair of them agrees with the lineup.
spec fn Lineup.is_checked_if_small<Entry: Exact>(
  self,
  entries: [Entry],
  members: [Int],
  compare: fn(Entry, Entry) -> Comparison,
) -> Bool {
  is_permutation(@order, members)
    and if members.size < 64 {
      have_one_order(entries, members, compare) and @agrees_up_to(@order.size, entries, compare)
    }
}

// The newcomer makes no contradiction with itself, with one member or with two.
spec fn fits_among<Entry: Exact>(
  entries: [Entry],
  members: [Int],
  newcomer: Entry,
  compare: fn(Entry, Entry) -> Comparison,
) -> Bool {
  compare(newcomer, newcomer) == :tied
    and is_mutual(entries, members, newcomer, compare)
    and every a in members {
      every b in members {
        first = versus(entries, a, newcomer, compare)
        second = versus(entries, b, newcomer, compare)
        a == b
          or if between(entries, a, b, compare) == :better {
            first == :better or second == :worse
          } else {
            first == second or first == :worse or second == :better
          }
      }
    }
}

proof fn placed_newcomer_fits_in<Entry: Exact, Group: Key>(
  entries: [Entry],
  lineup: Lineup,
  newcomer: Entry,
  compare: fn(Entry, Entry) -> Comparison,
  group: fn(Entry) -> Group,
) {
  spec members = members_of(entries, group(newcomer), compare, group)

  require is_permutation(lineup.order, members), have_one_order(entries, members, compare)
  require fits_among(entries, lineup.order, newcomer, compare)

  claim fits_in(entries, newcomer, compare, group)

  newcomer_keeps_one_order(entries, members, newcomer, compare)
  newcomer_joins(entries, newcomer, compare, group)
}

proof fn newcomer_keeps_one_order<Entry: Exact>(
  entries: [Entry],
  members: [Int],
  newcomer: Entry,
  compare: fn(Entry, Entry) -> Comparison,
) {
  require have_one_order(entries, members, compare), fits_among(entries, members, newcomer, compare)
  claim have_one_order(entries + [newcomer], members + [entries.size], compare)
}
