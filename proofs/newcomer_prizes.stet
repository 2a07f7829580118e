// Why a newcomer is told the prize that it would get once it's added.

part of ranking

spec fn Contest.is_well_formed(self, size: Int) -> Bool {
  @joined.lineup.is_in_range(size) and @purse.is_well_formed(@joined.lineup.order.size)
}

// The purse has this list, which is good, and counts the eligible entries along the lineup.
spec fn Contest.pays_from<Entry: Exact>(
  self,
  list: [Int],
  entries: [Entry],
  is_eligible: fn(Entry) -> Bool,
) -> Bool {
  is_good_list(list)
    and @purse.holds(list)
    and counts_the_eligible(@purse.taken, entries, @joined.lineup.order, is_eligible)
}

proof fn newcomer_is_told_its_due<Entry: Exact, Group: Key>(
  entries: [Entry],
  contest: Contest,
  newcomer: Entry,
  standing: Standing,
  list: [Int],
  odd_units: OddUnitRule,
  compare: fn(Entry, Entry) -> Comparison,
  group: fn(Entry) -> Group,
  is_eligible: fn(Entry) -> Bool,
) {
  spec members = members_of(entries, group(newcomer), compare, group)
  spec order = contest.joined.lineup.order
  spec purse = contest.purse
  spec start = standing.ahead
  spec end = start + standing.tied_earlier

  require compare(newcomer, newcomer) != :incomparable, fits_in(entries, newcomer, compare, group)
  require contest.is_well_formed(entries.size), contest.pays_from(list, entries, is_eligible)
  require contest.joined.is_for(group(newcomer), entries, compare, group)
  require divides(entries, order, newcomer, start, end, compare)

  claim prize_once_added(entries, newcomer, list, odd_units, compare, group, is_eligible)
    == if is_eligible(newcomer) { purse.due_on_joining(start, end, odd_units) } else { 0 }

  newcomer_joins(entries, newcomer, compare, group)
  newcomer_follows(entries, members, contest.joined.lineup, newcomer, compare)
  if is_eligible(newcomer) {
    places_are_counts(
      entries, members, order, purse, newcomer, entries.size, start, end, end, compare, is_eligible,
    )
    newcomer_contends(entries, members, newcomer, list, odd_units, compare, is_eligible)
  }
}

// An eligible newcomer makes its tie one larger, and is the last of it.
proof fn newcomer_contends<Entry: Exact>(
  entries: [Entry],
  members: [Int],
  newcomer: Entry,
  list: [Int],
  odd_units: OddUnitRule,
  compare: fn(Entry, Entry) -> Comparison,
  is_eligible: fn(Entry) -> Bool,
) {
  spec joined = entries + [newcomer]
  spec last = entries.size
  spec contenders = contenders_among(entries, members, is_eligible)
  spec ahead = count_that_are(:better, entries, contenders, newcomer, compare)
  spec tied = count_that_are(:tied, entries, contenders, newcomer, compare)

  require compare(newcomer, newcomer) == :tied, is_eligible(newcomer), are_indexes(members, last)

  claim prize_due(joined, members + [last], last, list, odd_units, compare, is_eligible)
    == share_of_places(list, ahead, tied + 1, tied, odd_units)

  filter_same(
    members,
    other => is_eligible_at(joined, other, is_eligible),
    other => is_eligible_at(entries, other, is_eligible),
  )
  prove contenders_among(joined, members + [last], is_eligible) == contenders + [last]
  counts_ignore_the_newcomer(entries, contenders, newcomer, compare)
  prove every other in contenders {
    versus(joined, other, newcomer, compare) == versus(entries, other, newcomer, compare)
  }

  prove count_that_are(:tied, joined, contenders + [last], newcomer, compare) == tied + 1
  prove count_tied_before(last, entries, contenders, newcomer, compare) == tied
}
