// Why a group has one order exactly if every pair agrees with its lineup.

part of ranking

// The entry divides the order at `start` and `end`, whichever way round it's compared.
spec fn holds_place<Entry: Exact>(
  entries: [Entry],
  order: [Int],
  entry: Entry,
  start: Int,
  end: Int,
  compare: fn(Entry, Entry) -> Comparison,
) -> Bool {
  divides(entries, order, entry, start, end, compare) and is_mutual(entries, order, entry, compare)
}

// Given one order, an entry is worse than those before its tie, and equals those in it.
proof fn entry_holds_its_place<Entry: Exact>(
  entries: [Entry],
  lineup: Lineup,
  tie: Int,
  at: Int,
  compare: fn(Entry, Entry) -> Comparison,
) {
  spec order = lineup.order

  require have_one_order(entries, order, compare), lineup.is_sound(entries, compare)
  require 0 <= tie < lineup.bounds.size - 1, lineup.bounds[tie] <= at < lineup.bounds[tie + 1]

  claim 0 <= at < order.size and 0 <= order[at] < entries.size
  claim holds_place(entries, order[..at], entries[order[at]], lineup.bounds[tie], at, compare)

  tie_divides(entries, order, lineup, tie, at, compare)
}

spec fn tie_with_themselves<Entry: Exact>(
  entries: [Entry],
  members: [Int],
  compare: fn(Entry, Entry) -> Comparison,
) -> Bool {
  every index in members { between(entries, index, index, compare) == :tied }
}

// The first position is in an earlier tie than the second.
spec fn Lineup.puts_ahead(self, first: Int, second: Int) -> Bool {
  any bound in @bounds { first < bound <= second }
}

// What the lineup says of the entries at two positions.
spec fn Lineup.outcome(self, first: Int, second: Int) -> Comparison {
  if @puts_ahead(first, second) {
    :better
  } else if @puts_ahead(second, first) {
    :worse
  } else {
    :tied
  }
}

// The comparison says what the lineup does of any two of the first `count` positions.
spec fn Lineup.agrees_up_to<Entry: Exact>(
  self,
  count: Int,
  entries: [Entry],
  compare: fn(Entry, Entry) -> Comparison,
) -> Bool {
  count <= @order.size and every late in 0..count {
    every early in 0..late {
      between(entries, @order[early], @order[late], compare) == @outcome(early, late)
        and between(entries, @order[late], @order[early], compare) == @outcome(late, early)
    }
  }
}
