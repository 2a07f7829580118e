// The terms that the claims are written in. They count entries, and know nothing of sorting.

part of ranking

// The comparison puts all the rankable entries in one order, which may have ties. That's more than
// the claims ask for, and is enough under any grouping.
pub spec fn orders_all_entries<Entry: Exact>(
  entries: [Entry],
  compare: fn(Entry, Entry) -> Comparison,
) -> Bool {
  every a in entries {
    every b in entries {
      if compare(a, a) != :incomparable and compare(b, b) != :incomparable {
        compare(a, b) != :incomparable
          and (compare(a, b) == :better) == (compare(b, a) == :worse)
          and every c in entries {
            if compare(c, c) != :incomparable and compare(a, b) == :better {
              compare(a, c) == :better or compare(c, b) == :better
            }
          }
      }
    }
  }
}

// The comparison puts each group in one order. What it says across groups doesn't matter.
pub spec fn orders_each_group<Entry: Exact, Group: Key>(
  entries: [Entry],
  compare: fn(Entry, Entry) -> Comparison,
  group: fn(Entry) -> Group,
) -> Bool {
  every entry in entries {
    if compare(entry, entry) != :incomparable {
      have_one_order(entries, members_of(entries, group(entry), compare, group), compare)
    }
  }
}

// The comparison puts the entries at these indexes in one order, which may have ties.
pub spec fn have_one_order<Entry: Exact>(
  entries: [Entry],
  members: [Int],
  compare: fn(Entry, Entry) -> Comparison,
) -> Bool {
  every a in members {
    every b in members {
      between(entries, a, b, compare) != :incomparable
        and (between(entries, a, b, compare) == :better)
          == (between(entries, b, a, compare) == :worse)
        and every c in members {
          if between(entries, a, b, compare) == :better {
            between(entries, a, c, compare) == :better or between(entries, c, b, compare) == :better
          }
        }
    }
  }
}

// How the entry at an index does against another entry.
pub spec fn versus<Entry: Exact>(
  entries: [Entry],
  index: Int,
  other: Entry,
  compare: fn(Entry, Entry) -> Comparison,
) -> Comparison {
  if 0 <= index < entries.size { compare(entries[index], other) } else { :incomparable }
}

// How the entries at two indexes compare.
pub spec fn between<Entry: Exact>(
  entries: [Entry],
  first: Int,
  second: Int,
  compare: fn(Entry, Entry) -> Comparison,
) -> Comparison {
  if 0 <= second < entries.size {
    versus(entries, first, entries[second], compare)
  } else {
    :incomparable
  }
}

// The indexes of the rankable entries whose group has this key.
pub spec fn members_of<Entry: Exact, Group: Key>(
  entries: [Entry],
  key: Group,
  compare: fn(Entry, Entry) -> Comparison,
  group: fn(Entry) -> Group,
) -> [Int] {
  range_list(0, entries.size).filter(index => is_member(entries, index, key, compare, group))
}

pub spec fn is_member<Entry: Exact, Group: Key>(
  entries: [Entry],
  index: Int,
  key: Group,
  compare: fn(Entry, Entry) -> Comparison,
  group: fn(Entry) -> Group,
) -> Bool {
  between(entries, index, index, compare) != :incomparable and group(entries[index]) == key
}

// No earlier member equals this one. Counting such members counts each tie once.
pub spec fn opens_a_tie<Entry: Exact>(
  entries: [Entry],
  members: [Int],
  index: Int,
  compare: fn(Entry, Entry) -> Comparison,
) -> Bool {
  every other in members {
    other >= index or between(entries, other, index, compare) != :tied
  }
}

// The standing is the right one for `entry`, if it's passed at `index` and competes with `members`.
pub spec fn Standing.counts<Entry: Exact>(
  self,
  entries: [Entry],
  members: [Int],
  entry: Entry,
  index: Int,
  compare: fn(Entry, Entry) -> Comparison,
) -> Bool {
  @ahead == count_that_are(:better, entries, members, entry, compare)
    and @distinct_ahead == count_better_ties(entries, members, entry, compare)
    and @tied_earlier == count_tied_before(index, entries, members, entry, compare)
    and @tied_later == count_tied_after(index, entries, members, entry, compare)
    and @behind == count_that_are(:worse, entries, members, entry, compare)
}

pub spec fn count_that_are<Entry: Exact>(
  outcome: Comparison,
  entries: [Entry],
  members: [Int],
  entry: Entry,
  compare: fn(Entry, Entry) -> Comparison,
) -> Int {
  members.count(other => versus(entries, other, entry, compare) == outcome)
}

pub spec fn count_better_ties<Entry: Exact>(
  entries: [Entry],
  members: [Int],
  entry: Entry,
  compare: fn(Entry, Entry) -> Comparison,
) -> Int {
  members.count(
    other => versus(entries, other, entry, compare) == :better
      and opens_a_tie(entries, members, other, compare)
  )
}

pub spec fn count_tied_before<Entry: Exact>(
  index: Int,
  entries: [Entry],
  members: [Int],
  entry: Entry,
  compare: fn(Entry, Entry) -> Comparison,
) -> Int {
  members.count(other => versus(entries, other, entry, compare) == :tied and other < index)
}

pub spec fn count_tied_after<Entry: Exact>(
  index: Int,
  entries: [Entry],
  members: [Int],
  entry: Entry,
  compare: fn(Entry, Entry) -> Comparison,
) -> Int {
  members.count(other => versus(entries, other, entry, compare) == :tied and other > index)
}

// There's an answer for each entry, which is none exactly if the entry is unrankable.
pub spec fn marks_unrankable<Answer: Exact, Entry: Exact>(
  answers: [Answer?],
  entries: [Entry],
  compare: fn(Entry, Entry) -> Comparison,
) -> Bool {
  answers.size == entries.size and every index, entry in entries {
    (answers[index] is none) == (compare(entry, entry) == :incomparable)
  }
}

// If the entry at this index has a standing, it counts the members of the entry's own group.
pub spec fn stands_right<Entry: Exact, Group: Key>(
  standings: [Standing?],
  entries: [Entry],
  index: Int,
  compare: fn(Entry, Entry) -> Comparison,
  group: fn(Entry) -> Group,
) -> Bool {
  if 0 <= index < entries.size and index < standings.size and standings[index] is some(standing) {
    members = members_of(entries, group(entries[index]), compare, group)
    standing.counts(entries, members, entries[index], index, compare)
  } else {
    true
  }
}

// In each consistent group, any standing that has been given is right.
pub spec fn all_stand_right<Entry: Exact, Group: Key>(
  standings: [Standing?],
  entries: [Entry],
  compare: fn(Entry, Entry) -> Comparison,
  group: fn(Entry) -> Group,
) -> Bool {
  every index in 0..entries.size {
    if orders_its_group(entries, index, compare, group) {
      stands_right(standings, entries, index, compare, group)
    }
  }
}

// Both are in the same tie.
pub spec fn share_a_place(a: Standing, b: Standing) -> Bool {
  a.ahead == b.ahead
    and a.distinct_ahead == b.distinct_ahead
    and a.behind == b.behind
    and a.tied_earlier + a.tied_later == b.tied_earlier + b.tied_later
}

// All of a's tie is ahead of b's.
pub spec fn is_ahead_of(a: Standing, b: Standing) -> Bool {
  a.ahead + a.tie_size() <= b.ahead
    and a.distinct_ahead < b.distinct_ahead
    and a.group_size() == b.group_size()
}

// These are two rankable entries of one group.
pub spec fn are_rivals<Entry: Exact, Group: Key>(
  entries: [Entry],
  i: Int,
  j: Int,
  compare: fn(Entry, Entry) -> Comparison,
  group: fn(Entry) -> Group,
) -> Bool {
  between(entries, i, i, compare) != :incomparable
    and is_member(entries, j, group(entries[i]), compare, group)
}

// These are rankable entries of one group, which the comparison doesn't put in one order.
pub spec fn are_to_blame<Entry: Exact, Group: Key>(
  entries: [Entry],
  i: Int,
  j: Int,
  compare: fn(Entry, Entry) -> Comparison,
  group: fn(Entry) -> Group,
) -> Bool {
  are_rivals(entries, i, j, compare, group) and not orders_its_group(entries, i, compare, group)
}

// The entry at this index is rankable, and the comparison puts its group in one order.
pub spec fn orders_its_group<Entry: Exact, Group: Key>(
  entries: [Entry],
  index: Int,
  compare: fn(Entry, Entry) -> Comparison,
  group: fn(Entry) -> Group,
) -> Bool {
  between(entries, index, index, compare) != :incomparable
    and have_one_order(entries, members_of(entries, group(entries[index]), compare, group), compare)
}

// A group of this many rankable entries is promised a check of every pair. The code has its own
// `is_small_group`, so that a slip in the limit there breaks a proof.
pub spec fn counts_as_small(size: Int) -> Bool { size <= 64 }

// The entry at this index is rankable, and its group is small.
pub spec fn is_in_a_small_group<Entry: Exact, Group: Key>(
  entries: [Entry],
  index: Int,
  compare: fn(Entry, Entry) -> Comparison,
  group: fn(Entry) -> Group,
) -> Bool {
  between(entries, index, index, compare) != :incomparable
    and counts_as_small(members_of(entries, group(entries[index]), compare, group).size)
}

// The entry at this index ties with every member, both ways round.
pub spec fn is_wildcard<Entry: Exact>(
  entries: [Entry],
  members: [Int],
  index: Int,
  compare: fn(Entry, Entry) -> Comparison,
) -> Bool {
  every other in members {
    between(entries, index, other, compare) == :tied
      and between(entries, other, index, compare) == :tied
  }
}

// One member is a wildcard, and the others have one order, in which they don't all tie.
pub spec fn are_spoiled<Entry: Exact>(
  entries: [Entry],
  members: [Int],
  compare: fn(Entry, Entry) -> Comparison,
) -> Bool {
  opaque
  any index in members {
    others = members.filter(other => other != index)
    is_wildcard(entries, members, index, compare)
      and have_one_order(entries, others, compare)
      and any a in others {
        any b in others { between(entries, a, b, compare) != :tied }
      }
  }
}

// This entry or newcomer is rankable, and a wildcard spoils the entries of its group.
pub spec fn has_a_spoiled_group<Entry: Exact, Group: Key>(
  entries: [Entry],
  entry: Entry,
  compare: fn(Entry, Entry) -> Comparison,
  group: fn(Entry) -> Group,
) -> Bool {
  compare(entry, entry) != :incomparable
    and are_spoiled(entries, members_of(entries, group(entry), compare, group), compare)
}

// No entry is in a group that has to be refused: one that's small and inconsistent, or one that a
// wildcard spoils.
pub spec fn are_in_acceptable_groups<Entry: Exact, Group: Key>(
  entries: [Entry],
  compare: fn(Entry, Entry) -> Comparison,
  group: fn(Entry) -> Group,
) -> Bool {
  every index, entry in entries {
    not has_a_spoiled_group(entries, entry, compare, group)
      and if is_in_a_small_group(entries, index, compare, group) {
        orders_its_group(entries, index, compare, group)
      }
  }
}

// If two entries are rivals, their standings agree with how they compare.
pub spec fn are_placed_right<Entry: Exact, Group: Key>(
  standings: [Standing?],
  entries: [Entry],
  i: Int,
  j: Int,
  compare: fn(Entry, Entry) -> Comparison,
  group: fn(Entry) -> Group,
) -> Bool {
  if are_rivals(entries, i, j, compare, group) {
    standings.size == entries.size
      and standings[i] is some(a)
      and standings[j] is some(b)
      and match compare(entries[i], entries[j]) {
        :better => is_ahead_of(a, b)
        :worse => is_ahead_of(b, a)
        :tied => share_a_place(a, b) and (a.tied_earlier < b.tied_earlier) == (i < j)
        :incomparable => false
      }
  }
}

// In each consistent group, every two standings agree with how their entries compare.
pub spec fn all_are_placed_right<Entry: Exact, Group: Key>(
  standings: [Standing?],
  entries: [Entry],
  compare: fn(Entry, Entry) -> Comparison,
  group: fn(Entry) -> Group,
) -> Bool {
  every i in 0..entries.size {
    every j in 0..entries.size {
      if orders_its_group(entries, i, compare, group) {
        are_placed_right(standings, entries, i, j, compare, group)
      }
    }
  }
}

// The group that a rankable newcomer joins would have one order with the newcomer in it.
pub spec fn fits_in<Entry: Exact, Group: Key>(
  entries: [Entry],
  newcomer: Entry,
  compare: fn(Entry, Entry) -> Comparison,
  group: fn(Entry) -> Group,
) -> Bool {
  if compare(newcomer, newcomer) != :incomparable {
    joined = entries + [newcomer]
    have_one_order(joined, members_of(joined, group(newcomer), compare, group), compare)
  }
}

// The newcomer fits in, unless its group would be large with it.
pub spec fn fits_in_if_small<Entry: Exact, Group: Key>(
  entries: [Entry],
  newcomer: Entry,
  compare: fn(Entry, Entry) -> Comparison,
  group: fn(Entry) -> Group,
) -> Bool {
  fits_in(entries, newcomer, compare, group)
    or not counts_as_small(members_of(entries, group(newcomer), compare, group).size + 1)
}

// Each newcomer fits in, though they needn't all fit in together.
pub spec fn all_fit_in<Entry: Exact, Group: Key>(
  entries: [Entry],
  newcomers: [Entry],
  compare: fn(Entry, Entry) -> Comparison,
  group: fn(Entry) -> Group,
) -> Bool {
  every newcomer in newcomers { fits_in(entries, newcomer, compare, group) }
}

// No newcomer joins a group that has to be refused: one that's small and inconsistent with the
// newcomer in it, or one that a wildcard spoils.
pub spec fn join_acceptable_groups<Entry: Exact, Group: Key>(
  entries: [Entry],
  newcomers: [Entry],
  compare: fn(Entry, Entry) -> Comparison,
  group: fn(Entry) -> Group,
) -> Bool {
  every newcomer in newcomers {
    fits_in_if_small(entries, newcomer, compare, group)
      and not has_a_spoiled_group(entries, newcomer, compare, group)
  }
}

// If the newcomer has a standing, it counts its group's members, and comes after all of them.
pub spec fn would_stand<Entry: Exact, Group: Key>(
  standing: Standing?,
  entries: [Entry],
  newcomer: Entry,
  compare: fn(Entry, Entry) -> Comparison,
  group: fn(Entry) -> Group,
) -> Bool {
  if standing is some(found) {
    found.counts(
      entries,
      members_of(entries, group(newcomer), compare, group),
      newcomer,
      entries.size,
      compare,
    )
  }
}

// Each of these standings is the one that its newcomer would have.
pub spec fn would_all_stand<Entry: Exact, Group: Key>(
  standings: [Standing?],
  entries: [Entry],
  newcomers: [Entry],
  compare: fn(Entry, Entry) -> Comparison,
  group: fn(Entry) -> Group,
) -> Bool {
  standings.size <= newcomers.size and every index, standing in standings {
    would_stand(standing, entries, newcomers[index], compare, group)
  }
}
