// The terms that describe a purse, and why it's never overspent, whatever the comparison says.

part of ranking

spec fn never_falls(numbers: [Int]) -> Bool {
  every late in 0..numbers.size {
    every early in 0..late { numbers[early] <= numbers[late] }
  }
}

// These count some of `size` items, one item at a time.
spec fn are_running_counts(counts: [Int], size: Int) -> Bool {
  counts.size == size + 1
    and never_falls(counts)
    and (every at, count in counts { 0 <= count <= at })
    and every late in 0..counts.size {
      every early in 0..late { counts[late] - counts[early] <= late - early }
    }
}

// The totals are sound, the prizes never rise, and `taken` counts some of `size` entries. That
// holds whoever is eligible.
spec fn Purse.is_well_formed(self, size: Int) -> Bool {
  @has_sound_totals() and @never_rises() and are_running_counts(@taken, size)
}

spec fn Purse.has_sound_totals(self) -> Bool {
  @totals.size > 0 and never_falls(@totals) and every total in @totals { 0 <= total <= @total }
}

// What the first `count` places are worth, going by the running totals.
spec fn Purse.total_up_to(self, count: Int) -> Int {
  if count < 0 or @totals.size == 0 { 0 } else { @totals[min(count, @totals.size - 1)] }
}

// The running totals are this list's, for all the places that the group and a newcomer can reach.
spec fn Purse.holds(self, list: [Int]) -> Bool {
  every count in 0..@taken.size + 1 { @total_up_to(count) == worth_of(list, count) }
}

// The prize for the place that has `ahead` places before it, going by the running totals.
spec fn Purse.prize_at(self, ahead: Int) -> Int { @total_up_to(ahead + 1) - @total_up_to(ahead) }

spec fn Purse.never_rises(self) -> Bool {
  opaque
  every late in 0..@taken.size {
    every early in 0..late { @prize_at(early) >= @prize_at(late) }
  }
}

// A share of the pool of the `size` places that follow the first `ahead`.
spec fn Purse.share_due(self, ahead: Int, size: Int, earlier: Int, odd_units: OddUnitRule) -> Int {
  pool = @total_up_to(ahead + size) - @total_up_to(ahead)
  share_of(pool, @prize_at(ahead + size - 1), size, earlier, odd_units)
}

// The pool of the tie at the positions start..end.
spec fn Purse.pool_of(self, start: Int, end: Int) -> Int {
  @total_up_to(@taken_before(end)) - @total_up_to(@taken_before(start))
}

spec fn Purse.taken_before(self, at: Int) -> Int {
  if 0 <= at < @taken.size { @taken[at] } else { 0 }
}

// How many of the positions start..end are eligible.
spec fn Purse.eligible_in(self, start: Int, end: Int) -> Int {
  @taken_before(end) - @taken_before(start)
}

// The amount for a position in the tie start..end.
spec fn Purse.due_at(self, at: Int, start: Int, end: Int, odd_units: OddUnitRule) -> Int {
  if @eligible_in(at, at + 1) <= 0 { return 0 }
  @share_due(@taken_before(start), @eligible_in(start, end), @eligible_in(start, at), odd_units)
}

// The members at the first `count` positions have their amounts.
spec fn Purse.has_paid(
  self,
  lineup: Lineup,
  amounts: [Int?],
  count: Int,
  odd_units: OddUnitRule,
) -> Bool {
  every tie in 0..lineup.bounds.size - 1 {
    every at, index in lineup.order {
      if at < count and lineup.bounds[tie] <= at < lineup.bounds[tie + 1] {
        paid_to(amounts, index)
          == @due_at(at, lineup.bounds[tie], lineup.bounds[tie + 1], odd_units)
      }
    }
  }
}

// The amount for an eligible newcomer that equals the entries at the positions start..end.
spec fn Purse.due_on_joining(self, start: Int, end: Int, odd_units: OddUnitRule) -> Int {
  earlier = @eligible_in(start, end)
  @share_due(@taken_before(start), earlier + 1, earlier, odd_units)
}

// The most that any rule pays out before a position in the tie start..end.
spec fn Purse.spent_before(self, at: Int, start: Int, end: Int) -> Int {
  @total_up_to(@taken_before(start))
    + first_shares(@pool_of(start, end), @eligible_in(start, end), @eligible_in(start, at))
}

// What the first `count` of a tie of `size` get between them, if the odd units are spread.
spec fn first_shares(pool: Int, size: Int, count: Int) -> Int {
  opaque
  if size < 1 { 0 } else { count * (pool / size) + min(count, pool % size) }
}

proof fn purse_never_rises(purse: Purse, list: [Int]) {
  require is_good_list(list), purse.holds(list)
  claim purse.never_rises()
}

// Each of a pool's prizes is at least that of its last place, or of any later one.
proof fn pool_covers_a_later_prize(purse: Purse, ahead: Int, size: Int, later: Int) {
  require purse.never_rises(), ahead >= 0, size >= 0, ahead + size - 1 <= later < purse.taken.size
  decreases size
  claim purse.prize_at(later) * size <= purse.total_up_to(ahead + size) - purse.total_up_to(ahead)

  if size > 0 { pool_covers_a_later_prize(purse, ahead, size - 1, later) }
}

proof fn tie_spends_only_its_pool(
  purse: Purse,
  size: Int,
  at: Int,
  start: Int,
  end: Int,
  odd_units: OddUnitRule,
) {
  spec due = purse.due_at(at, start, end, odd_units)

  require purse.is_well_formed(size), 0 <= start <= at < end <= size

  claim purse.spent_before(start, start, end) == purse.total_up_to(purse.taken_before(start))
  claim 0 <= due <= purse.spent_before(at + 1, start, end) - purse.spent_before(at, start, end)
  claim purse.spent_before(at + 1, start, end)
    <= purse.total_up_to(purse.taken_before(end))
    <= purse.total

  if purse.eligible_in(at, at + 1) > 0 {
    count = purse.eligible_in(start, end)
    last = purse.taken[end] - 1
    pool_covers_a_later_prize(purse, purse.taken[start], count, last)
    prove purse.prize_at(last) <= purse.pool_of(start, end) / count
  }
}
