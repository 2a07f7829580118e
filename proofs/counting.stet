// What follows from standings being counts, without regard to how they were found.

part of ranking

// The standing is right for the member at this index.
spec fn Standing.is_of<Entry: Exact>(
  self,
  entries: [Entry],
  members: [Int],
  index: Int,
  compare: fn(Entry, Entry) -> Comparison,
) -> Bool {
  have_one_order(entries, members, compare)
    and are_members(entries, members, compare)
    and members.has(index)
    and @counts(entries, members, entries[index], index, compare)
}

// Every member is counted once: as better, equal or worse, or as the entry itself.
spec fn counts_add_up<Entry: Exact>(
  entries: [Entry],
  members: [Int],
  entry: Entry,
  index: Int,
  compare: fn(Entry, Entry) -> Comparison,
) -> Bool {
  better = count_that_are(:better, entries, members, entry, compare)
  tied = count_that_are(:tied, entries, members, entry, compare)
  worse = count_that_are(:worse, entries, members, entry, compare)
  earlier = count_tied_before(index, entries, members, entry, compare)
  later = count_tied_after(index, entries, members, entry, compare)
  earlier + 1 + later == tied and better + tied + worse == members.size
}

proof fn counts_cover_the_group<Entry: Exact>(
  entries: [Entry],
  members: [Int],
  index: Int,
  entry: Entry,
  compare: fn(Entry, Entry) -> Comparison,
) {
  require members.has(index),
    members.all_distinct(other => other),
    versus(entries, index, entry, compare) == :tied
  require every other in members { versus(entries, other, entry, compare) != :incomparable }

  claim counts_add_up(entries, members, entry, index, compare)

  // The entry itself is the one member of its tie that's neither earlier nor later.
  prove members.count(other => other == index) == 1
}

pub proof fn counts_cover_each_group<Entry: Exact, Group: Key>(
  entries: [Entry],
  compare: fn(Entry, Entry) -> Comparison,
  group: fn(Entry) -> Group,
) {
  require orders_each_group(entries, compare, group)
  claim every index, entry in entries {
    if compare(entry, entry) != :incomparable {
      counts_add_up(
        entries,
        members_of(entries, group(entry), compare, group),
        entry,
        index,
        compare,
      )
    }
  } by {
    if compare(entry, entry) != :incomparable {
      members_are_listed(entries, group(entry), compare, group)
      counts_cover_the_group(
        entries,
        members_of(entries, group(entry), compare, group),
        index,
        entry,
        compare,
      )
    }
  }
}

proof fn equals_have_equal_counts<Entry: Exact>(
  entries: [Entry],
  members: [Int],
  i: Int,
  j: Int,
  a: Entry,
  b: Entry,
  compare: fn(Entry, Entry) -> Comparison,
) {
  require every other in members {
    versus(entries, other, a, compare) == versus(entries, other, b, compare)
  }

  require members.has(i), versus(entries, i, b, compare) == :tied
  claim count_that_are(:better, entries, members, a, compare)
    == count_that_are(:better, entries, members, b, compare)
  claim count_that_are(:worse, entries, members, a, compare)
    == count_that_are(:worse, entries, members, b, compare)
  claim count_better_ties(entries, members, a, compare)
    == count_better_ties(entries, members, b, compare)
  claim if i < j {
    count_tied_before(i, entries, members, a, compare)
      < count_tied_before(j, entries, members, b, compare)
  }
}

proof fn worse_has_higher_counts<Entry: Exact>(
  entries: [Entry],
  members: [Int],
  a: Entry,
  b: Entry,
  compare: fn(Entry, Entry) -> Comparison,
) {
  require every other in members {
    versus(entries, other, a, compare) == :worse or versus(entries, other, b, compare) == :better
  }

  require any first in members {
    versus(entries, first, a, compare) == :tied and opens_a_tie(entries, members, first, compare)
  }

  claim count_that_are(:better, entries, members, a, compare)
      + count_that_are(:tied, entries, members, a, compare)
    <= count_that_are(:better, entries, members, b, compare)
  claim count_better_ties(entries, members, a, compare)
    < count_better_ties(entries, members, b, compare)
}

proof fn equals_share_a_place<Entry: Exact>(
  entries: [Entry],
  members: [Int],
  i: Int,
  j: Int,
  a: Standing,
  b: Standing,
  compare: fn(Entry, Entry) -> Comparison,
) {
  require a.is_of(entries, members, i, compare), b.is_of(entries, members, j, compare)
  require between(entries, i, j, compare) == :tied
  claim share_a_place(a, b)
  claim if i < j { a.tied_earlier < b.tied_earlier }

  counts_cover_the_group(entries, members, i, entries[i], compare)
  counts_cover_the_group(entries, members, j, entries[j], compare)
  equals_have_equal_counts(entries, members, i, j, entries[i], entries[j], compare)
}

proof fn better_is_ahead<Entry: Exact>(
  entries: [Entry],
  members: [Int],
  i: Int,
  j: Int,
  a: Standing,
  b: Standing,
  compare: fn(Entry, Entry) -> Comparison,
) {
  require a.is_of(entries, members, i, compare), b.is_of(entries, members, j, compare)
  require between(entries, i, j, compare) == :better
  claim is_ahead_of(a, b)

  counts_cover_the_group(entries, members, i, entries[i], compare)
  counts_cover_the_group(entries, members, j, entries[j], compare)
  some_member_opens_the_tie(entries, members, i, compare)
  worse_has_higher_counts(entries, members, entries[i], entries[j], compare)
}

proof fn some_member_opens_the_tie<Entry: Exact>(
  entries: [Entry],
  members: [Int],
  index: Int,
  compare: fn(Entry, Entry) -> Comparison,
) {
  require have_one_order(entries, members, compare),
    are_members(entries, members, compare),
    members.has(index)
  decreases index
  claim any first in members {
    between(entries, first, index, compare) == :tied
      and opens_a_tie(entries, members, first, compare)
  }

  if members.find_where(other => other < index and between(entries, other, index, compare) == :tied)
      is some(at) {
    some_member_opens_the_tie(entries, members, members[at], compare)
  }
}

proof fn places_respect_the_comparison<Entry: Exact, Group: Key>(
  standings: [Standing?],
  entries: [Entry],
  i: Int,
  j: Int,
  compare: fn(Entry, Entry) -> Comparison,
  group: fn(Entry) -> Group,
) {
  require orders_its_group(entries, i, compare, group),
    marks_unrankable(standings, entries, compare)
  require stands_right(standings, entries, i, compare, group),
    stands_right(standings, entries, j, compare, group)
  claim are_placed_right(standings, entries, i, j, compare, group)

  if are_rivals(entries, i, j, compare, group)
      and standings[i] is some(a)
      and standings[j] is some(b) {
    members = members_of(entries, group(entries[i]), compare, group)
    members_are_listed(entries, group(entries[i]), compare, group)
    if compare(entries[i], entries[j]) == :better {
      better_is_ahead(entries, members, i, j, a, b, compare)
    } else if compare(entries[i], entries[j]) == :worse {
      better_is_ahead(entries, members, j, i, b, a, compare)
    } else {
      equals_share_a_place(entries, members, i, j, a, b, compare)
      equals_share_a_place(entries, members, j, i, b, a, compare)
    }
  }
}

proof fn all_places_respect_the_comparison<Entry: Exact, Group: Key>(
  standings: [Standing?],
  entries: [Entry],
  compare: fn(Entry, Entry) -> Comparison,
  group: fn(Entry) -> Group,
) {
  require marks_unrankable(standings, entries, compare)
  require all_stand_right(standings, entries, compare, group)

  claim all_are_placed_right(standings, entries, compare, group)

  prove every i in 0..entries.size {
    every j in 0..entries.size {
      if orders_its_group(entries, i, compare, group) {
        are_placed_right(standings, entries, i, j, compare, group)
      }
    }
  } by {
    if orders_its_group(entries, i, compare, group) and are_rivals(entries, i, j, compare, group) {
      places_respect_the_comparison(standings, entries, i, j, compare, group)
    }
  }
}

// Counts the items that pass a test, if they're the ones at the positions from..to.
proof fn count_of_span<T: Exact>(items: [T], passes: fn(T) -> Bool, from: Int, to: Int) {
  require 0 <= from <= to <= items.size
  require every at in 0..items.size { passes(items[at]) == (from <= at < to) }
  claim items.count(passes) == to - from

  if items.size > 0 {
    last = items.size - 1
    count_of_span(items[..last], passes, min(from, last), min(to, last))
  }
}
