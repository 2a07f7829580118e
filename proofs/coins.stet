// Why a purse finds the prize that holds up a rounded share, and why the tie's pool can pay it.

part of ranking

// The tie with this number has just one eligible entry.
spec fn is_lone_tie(bounds: [Int], taken: [Int], tie: Int) -> Bool {
  0 <= tie < bounds.size - 1
    and places_before_tie(bounds, taken, tie + 1) == places_before_tie(bounds, taken, tie) + 1
}

spec fn places_before_tie(bounds: [Int], taken: [Int], tie: Int) -> Int {
  if 0 <= tie < bounds.size and 0 <= bounds[tie] < taken.size { taken[bounds[tie]] } else { 0 }
}

// The number of the first tie from this one on that's lone, or the number of ties if none is.
spec fn first_lone_tie(bounds: [Int], taken: [Int], from: Int) -> Int {
  decreases bounds.size - from
  claim result >= from
  claim result >= bounds.size - 1 or is_lone_tie(bounds, taken, result)
  claim every tie in from..result { not is_lone_tie(bounds, taken, tie) }

  if from >= bounds.size - 1 or is_lone_tie(bounds, taken, from) { return from }
  first_lone_tie(bounds, taken, from + 1)
}

spec fn first_lone_place(bounds: [Int], taken: [Int], from: Int) -> Int? {
  tie = first_lone_tie(bounds, taken, from)
  if tie < bounds.size - 1 { places_before_tie(bounds, taken, tie) } else { none }
}

// These are right for the ties from the number `from` on.
spec fn are_next_lone_places(next_lone: [Int?], bounds: [Int], taken: [Int], from: Int) -> Bool {
  point_ahead(next_lone, taken) and every tie, bound in bounds {
    if tie >= from {
      0 <= bound < next_lone.size and next_lone[bound] == first_lone_place(bounds, taken, tie)
    }
  }
}

// None of these is a place that an earlier position takes up.
spec fn point_ahead(next_lone: [Int?], taken: [Int]) -> Bool {
  next_lone.size == taken.size and every at, next in next_lone {
    if next is some(ahead) { taken[at] <= ahead < taken.size - 1 }
  }
}

// This much is enough to pay by the rule without overspending.
spec fn Purse.can_round(self, odd_units: OddUnitRule) -> Bool {
  if odd_units is :coin(_) { @never_rises() and point_ahead(@next_lone, @taken) }
}

// The purse was made for this rule, and a lineup with these bounds.
spec fn Purse.suits(self, bounds: [Int], odd_units: OddUnitRule) -> Bool {
  if odd_units is :coin(_) {
    @never_rises() and are_next_lone_places(@next_lone, bounds, @taken, 0)
  }
}

// The prize for the place that has `ahead` places before it, going by the running totals.
spec fn Purse.prize_at(self, ahead: Int) -> Int { @total_up_to(ahead + 1) - @total_up_to(ahead) }

spec fn Purse.never_rises(self) -> Bool {
  opaque
  every late in 0..@taken.size {
    every early in 0..late { @prize_at(early) >= @prize_at(late) }
  }
}

// The least for a share of the tie that ends at this position.
spec fn Purse.least_at(self, end: Int, odd_units: OddUnitRule, added: Int) -> Int {
  if odd_units is :coin(_) and 0 <= end < @next_lone.size and @next_lone[end] is some(ahead) {
    @prize_at(ahead + added)
  } else {
    0
  }
}

spec fn moved_down(place: Int?, added: Int) -> Int? {
  if place is some(ahead) { ahead + added } else { none }
}

proof fn purse_never_rises(purse: Purse, list: [Int]) {
  require is_good_list(list), purse.holds(list)
  claim purse.never_rises()
}

// Each of a pool's prizes is at least that of any later place.
proof fn pool_covers_a_later_prize(purse: Purse, ahead: Int, size: Int, later: Int) {
  require purse.never_rises(), ahead >= 0, size >= 0, ahead + size <= later < purse.taken.size
  decreases size
  claim purse.prize_at(later) * size <= purse.total_up_to(ahead + size) - purse.total_up_to(ahead)

  if size > 0 { pool_covers_a_later_prize(purse, ahead, size - 1, later) }
}

proof fn pool_covers_the_least(
  purse: Purse,
  size: Int,
  start: Int,
  end: Int,
  odd_units: OddUnitRule,
) {
  spec count = purse.eligible_in(start, end)

  require purse.is_in_range(size), purse.can_round(odd_units), 0 <= start < end <= size, count >= 1

  claim purse.least_at(end, odd_units, 0) <= purse.pool_of(start, end) / count

  if odd_units is :coin(_) and purse.next_lone[end] is some(ahead) {
    pool_covers_a_later_prize(purse, purse.taken[start], count, ahead)
  }
}

// The purse knows how many contenders are ahead of the member at this position, and tie with it.
proof fn tie_is_counted<Entry: Exact>(
  entries: [Entry],
  members: [Int],
  lineup: Lineup,
  purse: Purse,
  tie: Int,
  at: Int,
  compare: fn(Entry, Entry) -> Comparison,
  is_eligible: fn(Entry) -> Bool,
) {
  spec order = lineup.order
  spec bounds = lineup.bounds
  spec contenders = contenders_among(entries, members, is_eligible)

  require have_one_order(entries, members, compare), lineup.is_of(entries, members, compare)
  require counts_the_eligible(purse.taken, entries, order, is_eligible)
  require 0 <= tie < bounds.size - 1, bounds[tie] <= at < bounds[tie + 1]

  claim 0 <= at < order.size and 0 <= order[at] < entries.size
  claim places_before(entries, contenders, order[at], compare)
    == places_before_tie(bounds, purse.taken, tie)
  claim (count_that_are(:tied, entries, contenders, entries[order[at]], compare) == 1)
    == is_lone_tie(bounds, purse.taken, tie)

  tie_divides(entries, members, lineup, tie, at, compare)
  places_are_counts(
    entries,
    members,
    order,
    purse,
    entries[order[at]],
    order[at],
    bounds[tie],
    at,
    bounds[tie + 1],
    compare,
    is_eligible,
  )
}

// Looking along the ties behind an entry finds the lone contender that counting does.
proof fn first_lone_is_next<Entry: Exact>(
  entries: [Entry],
  members: [Int],
  lineup: Lineup,
  purse: Purse,
  entry: Entry,
  start: Int,
  from: Int,
  compare: fn(Entry, Entry) -> Comparison,
  is_eligible: fn(Entry) -> Bool,
) {
  spec order = lineup.order
  spec bounds = lineup.bounds
  spec taken = purse.taken
  spec contenders = contenders_among(entries, members, is_eligible)

  require have_one_order(entries, members, compare), lineup.is_of(entries, members, compare)
  require counts_the_eligible(taken, entries, order, is_eligible), never_falls(taken)
  require 0 <= from < bounds.size, divides(entries, order, entry, start, bounds[from], compare)

  claim first_lone_place(bounds, taken, from)
    == next_lone_place(entries, contenders, entry, compare)

  first = first_lone_tie(bounds, taken, from)

  // No lone contender behind the entry comes before that tie.
  prove every other in contenders {
    if is_lone_behind(entries, contenders, other, entry, compare) {
      first < bounds.size - 1
        and places_before_tie(bounds, taken, first)
          <= places_before(entries, contenders, other, compare)
    }
  } by {
    if order.find(other) is some(at) and bounds.find_where(bound => bound > at) is some(next) {
      tie_is_counted(entries, members, lineup, purse, next - 1, at, compare, is_eligible)
    }
  }

  // And that tie has one.
  if first < bounds.size - 1 {
    at = rises_at(taken, bounds[first], bounds[first + 1])
    tie_is_counted(entries, members, lineup, purse, first, at, compare, is_eligible)
    prove is_eligible_at(entries, order[at], is_eligible)
    prove contenders.has(order[at])
    prove is_lone_behind(entries, contenders, order[at], entry, compare)
  }
}

// A position in start..end after which the count is higher.
spec fn rises_at(counts: [Int], start: Int, end: Int) -> Int {
  decreases end - start
  claim if 0 <= start <= end < counts.size and counts[start] < counts[end] {
    start <= result < end and counts[result] < counts[result + 1]
  }

  if not (0 <= start < end < counts.size) or counts[start] < counts[start + 1] { return start }
  rises_at(counts, start + 1, end)
}

// The purse holds up an entry's share, or a newcomer's, just as far as the rules do.
proof fn least_is_due<Entry: Exact>(
  entries: [Entry],
  members: [Int],
  lineup: Lineup,
  purse: Purse,
  entry: Entry,
  start: Int,
  end: Int,
  list: [Int],
  odd_units: OddUnitRule,
  added: Int,
  compare: fn(Entry, Entry) -> Comparison,
  is_eligible: fn(Entry) -> Bool,
) {
  spec order = lineup.order
  spec contenders = contenders_among(entries, members, is_eligible)
  spec next_lone = next_lone_place(entries, contenders, entry, compare)

  require have_one_order(entries, members, compare), lineup.is_of(entries, members, compare)
  require purse.holds(list), counts_the_eligible(purse.taken, entries, order, is_eligible)
  require purse.is_in_range(order.size), purse.suits(lineup.bounds, odd_units), 0 <= added <= 1
  require divides(entries, order, entry, start, end, compare), lineup.bounds.has(end)

  claim purse.least_at(end, odd_units, added)
    == least_due(list, moved_down(next_lone, added), odd_units)

  if odd_units is :coin(_) and lineup.bounds.find(end) is some(from) {
    first_lone_is_next(entries, members, lineup, purse, entry, start, from, compare, is_eligible)
  }
}
