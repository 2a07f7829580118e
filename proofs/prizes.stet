// Why paying along a lineup gives each entry the prize that counting gives it.

part of ranking

spec fn counts_the_eligible<Entry: Exact>(
  taken: [Int],
  entries: [Entry],
  order: [Int],
  is_eligible: fn(Entry) -> Bool,
) -> Bool {
  taken.size == order.size + 1 and every at, count in taken {
    count == order[..at].count(index => is_eligible_at(entries, index, is_eligible))
  }
}

// Counts the contenders that pass a test, if the members that do are at the positions from..to.
proof fn contenders_in_span<Entry: Exact>(
  entries: [Entry],
  members: [Int],
  order: [Int],
  purse: Purse,
  passes: fn(Int) -> Bool,
  from: Int,
  to: Int,
  is_eligible: fn(Entry) -> Bool,
) {
  require is_permutation(order, members), 0 <= from <= to <= order.size
  require counts_the_eligible(purse.taken, entries, order, is_eligible)
  require every at in 0..order.size { passes(order[at]) == (from <= at < to) }

  claim contenders_among(entries, members, is_eligible).count(passes) == purse.eligible_in(from, to)

  count_of_filtered_span(
    order,
    index => is_eligible_at(entries, index, is_eligible),
    passes,
    from,
    to,
  )
}

proof fn count_of_filtered_span(
  items: [Int],
  keeps: fn(Int) -> Bool,
  passes: fn(Int) -> Bool,
  from: Int,
  to: Int,
) {
  require 0 <= from <= to <= items.size
  require every at in 0..items.size { passes(items[at]) == (from <= at < to) }
  claim items.filter(keeps).count(passes) == items[..to].count(keeps) - items[..from].count(keeps)

  if items.size > 0 {
    last = items.size - 1
    count_of_filtered_span(items[..last], keeps, passes, min(from, last), min(to, last))
  }
}

// If an entry's tie has the positions start..end, and those before `own` were passed before
// `index`, then the purse knows how many contenders are better, equal, and equal and earlier.
proof fn places_are_counts<Entry: Exact>(
  entries: [Entry],
  members: [Int],
  order: [Int],
  purse: Purse,
  entry: Entry,
  index: Int,
  start: Int,
  own: Int,
  end: Int,
  compare: fn(Entry, Entry) -> Comparison,
  is_eligible: fn(Entry) -> Bool,
) {
  spec contenders = contenders_among(entries, members, is_eligible)

  require is_permutation(order, members),
    counts_the_eligible(purse.taken, entries, order, is_eligible)
  require divides(entries, order, entry, start, end, compare), start <= own <= end
  require every at in start..end { (order[at] < index) == (at < own) }

  claim count_that_are(:better, entries, contenders, entry, compare) == purse.taken_before(start)
  claim count_that_are(:tied, entries, contenders, entry, compare) == purse.eligible_in(start, end)
  claim count_tied_before(index, entries, contenders, entry, compare)
    == purse.eligible_in(start, own)

  contenders_in_span(
    entries,
    members,
    order,
    purse,
    other => versus(entries, other, entry, compare) == :better,
    0,
    start,
    is_eligible,
  )
  contenders_in_span(
    entries,
    members,
    order,
    purse,
    other => versus(entries, other, entry, compare) == :tied,
    start,
    end,
    is_eligible,
  )
  contenders_in_span(
    entries,
    members,
    order,
    purse,
    other => versus(entries, other, entry, compare) == :tied and other < index,
    start,
    own,
    is_eligible,
  )
}

// Once a purse has paid a lineup, each member has what it's due.
proof fn paid_amounts_are_due<Entry: Exact>(
  entries: [Entry],
  members: [Int],
  lineup: Lineup,
  purse: Purse,
  amounts: [Int?],
  list: [Int],
  odd_units: OddUnitRule,
  compare: fn(Entry, Entry) -> Comparison,
  is_eligible: fn(Entry) -> Bool,
) {
  spec order = lineup.order

  require have_one_order(entries, members, compare), lineup.is_of(entries, members, compare)
  require purse.holds(list), counts_the_eligible(purse.taken, entries, order, is_eligible)
  require purse.has_paid(lineup, amounts, order.size, odd_units)
  require purse.is_well_formed(order.size)

  claim every index in members {
    paid_to(amounts, index)
      == prize_due(entries, members, index, list, odd_units, compare, is_eligible)
  }

  permutation_has_same_items(order, members)
  prove every at in 0..order.size {
    paid_to(amounts, order[at])
      == prize_due(entries, members, order[at], list, odd_units, compare, is_eligible)
  } by {
    if lineup.bounds.find_where(bound => bound > at) is some(next) {
      index = order[at]
      start = lineup.bounds[next - 1]
      end = lineup.bounds[next]
      tie_divides(entries, members, lineup, next - 1, at, compare)
      places_are_counts(
        entries,
        members,
        order,
        purse,
        entries[index],
        index,
        start,
        at,
        end,
        compare,
        is_eligible,
      )
      prove paid_to(amounts, index) == purse.due_at(at, start, end, odd_units)
    }
  }
}
