// Shares out one group's prize list along its lineup.

part of ranking

// The smallest amount that can be handed over, in the prize list's units.
pub type Coin = Int where it >= 1

// What happens to the units that are left when a tie's pool doesn't divide evenly.
pub type OddUnitRule =
  | equal   // They stay unpaid.
  | spread  // They go one each to the tie's earliest eligible entries.
  // A tie's shares are rounded down to a multiple of the coin, but never below the prize of the
  // last place that it covers. So an entry that ties with no other is paid as listed. What's cut
  // off stays unpaid.
  | coin(Coin)

pub data Payout<Group> {
  // Each entry's amount, at its index. It's none for an unrankable entry.
  amounts: List<Int?>,
  // One for each group that has a rankable entry, in the order of their first rankable entries.
  unpaid: List<Unpaid<Group>>,
}

// What's left of the prize list of the group with this key.
pub data Unpaid<Group> { key: Group, amount: Int }

// The amount for this place, counting from 1, is the list's first that's negative, is more than the
// one before it, or takes the total past 10^18.
pub data BadPrizeList { place: Size }

BadPrizeList is Shown {
  fn text(self) -> Text {
    "prize {@place} is negative, is more than the one before it, or takes the total past 10^18"
  }
}

const max_prize_total = 1_000_000_000_000_000_000

// The lists are worked out ahead, so that a share takes no pass over the lineup or its prizes.
type Purse {
  // What the whole prize list adds up to.
  total: Int,
  // totals[n] is what the first n prizes add up to, as far as the group and a newcomer can reach.
  totals: List<Int>,
  // taken[n] is how many prize places the lineup's first n entries take up.
  taken: List<Int>,
}

fn Purse.new<Entry>(
  prize_list: [Int],
  entries: [Entry],
  lineup: Lineup,
  is_eligible: fn(Entry) -> Bool,
) -> Purse fails BadPrizeList {
  spec order = lineup.order

  proved require lineup.is_in_range(entries.size)

  claim succeeds == is_good_list(prize_list)
  claim if fails BadPrizeList { place } { is_first_bad_at(prize_list, place) }
  claim if succeeds {
    result.is_well_formed(order.size) and result.total == prize_list.sum()
  }

  claim if succeeds { result.holds(prize_list) }
  claim if succeeds {
    counts_the_eligible(result.taken, entries, order, is_eligible)
  }

  total = checked_total(prize_list)
  totals = running_totals(prize_list.first_items(lineup.order.size + 1))
  taken = places_taken(entries, lineup.order, is_eligible)
  purse = Purse { total, totals, taken }
  proof purse_never_rises(purse, prize_list)
  purse
}

fn checked_total(prize_list: [Int]) -> Int fails BadPrizeList {
  claim succeeds == is_good_list(prize_list)
  claim if fails BadPrizeList { place } { is_first_bad_at(prize_list, place) }
  claim if succeeds {
    result == prize_list.sum() and every amount in prize_list { amount >= 0 }
  }

  var total = 0
  for at, amount in prize_list {
    if amount < 0 or (at > 0 and amount > prize_list[at - 1]) or amount > max_prize_total - total {
      fail BadPrizeList { place: at + 1 }
    }

    total += amount
  }

  total
}

fn running_totals(amounts: [Int]) -> List<Int> {
  proved require amounts.sum() <= Int.max_value() and every amount in amounts { amount >= 0 }

  claim result.size == amounts.size + 1 and never_falls(result)
  claim every count, total in result {
    total == amounts[..count].sum() and 0 <= total <= amounts.sum()
  }

  var totals = List.filled(amounts.size + 1, 0)
  for at, amount in amounts {
    invariant every count in 0..at + 1 { totals[count] == amounts[..count].sum() }

    totals[at + 1] = totals[at] + amount
  }

  totals
}

fn places_taken<Entry>(
  entries: [Entry],
  order: [Int],
  is_eligible: fn(Entry) -> Bool,
) -> List<Int> {
  proved require are_indexes(order, entries.size)

  // This stands alone so that it's also known for a test that has effects.
  claim are_running_counts(result, order.size)

  claim counts_the_eligible(result, entries, order, is_eligible)

  var taken = List.filled(order.size + 1, 0)
  for at, index in order { taken[at + 1] = taken[at] + Int(is_eligible(entries[index])) }

  taken
}

// What the first `count` places are worth. Those past the end of the list add nothing.
fn Purse.worth(self, count: Int) -> Int {
  proved require count >= 0 and @totals.size > 0

  @totals[min(count, @totals.size - 1)]
}

// Returns the amount for one of a tie of `size` eligible entries, which has `ahead` eligible ones
// before it. `earlier` is how many of the tie were passed before this one.
fn Purse.share(self, ahead: Int, size: Int, earlier: Int, odd_units: OddUnitRule) -> Int {
  proved require @has_sound_totals()
    and ahead >= 0
    and 0 <= earlier < size
    and ahead + size <= @taken.size

  claim result == @share_due(ahead, size, earlier, odd_units)

  pool = @worth(ahead + size) - @worth(ahead)
  match odd_units {
    :equal => pool / size
    :spread => pool / size + Int(earlier < pool % size)
    :coin(coin) => {
      last_prize = @worth(ahead + size) - @worth(ahead + size - 1)
      max(pool / size / coin * coin, last_prize)
    }
  }
}

// Writes each member's amount at its entry's index, and returns what's left unpaid.
fn Purse.pay(self, lineup: Lineup, odd_units: OddUnitRule, edit amounts: [Int?]) -> Int {
  spec order = lineup.order
  spec is_distinct = order.all_distinct(index => index)

  proved require lineup.is_in_range(amounts.size) and @is_well_formed(order.size)

  claim amounts.size == (old amounts).size
  claim every index in 0..amounts.size {
    if order.has(index) {
      amounts[index] is not none
    } else {
      amounts[index] == (old amounts)[index]
    }
  }

  claim if is_distinct { accounts_for(@total, amounts, order, result) }

  claim if is_distinct { @has_paid(lineup, amounts, order.size, odd_units) }

  var unpaid = @total
  for tie in 0..lineup.tie_count() {
    invariant unpaid >= @total - @total_up_to(@taken_before(lineup.bounds[tie]))

    start = lineup.bounds[tie]
    end = lineup.bounds[tie + 1]
    for at in start..end {
      invariant unpaid >= @total - @spent_before(at, start, end)
      invariant if is_distinct { accounts_for(@total, amounts, order[..at], unpaid) }

      invariant if is_distinct { @has_paid(lineup, amounts, at, odd_units) }

      proof tie_spends_only_its_pool(self, order.size, at, start, end, odd_units)
      amount = @amount_at(at, start, end, odd_units)
      amounts[lineup.order[at]] = amount
      unpaid -= amount
    }
  }

  unpaid
}

// Returns the amount for this position of the lineup, whose tie has the positions start..end.
fn Purse.amount_at(self, at: Int, start: Int, end: Int, odd_units: OddUnitRule) -> Int {
  proved require @is_well_formed(@taken.size - 1) and 0 <= start <= at < end < @taken.size

  claim result == @due_at(at, start, end, odd_units)

  is_eligible = @taken[at + 1] > @taken[at]
  if not is_eligible { return 0 }

  ahead = @taken[start]
  @share(ahead, @taken[end] - ahead, @taken[at] - ahead, odd_units)
}

// A group that newcomers join, with the prizes that they'd play for.
type Contest { joined: JoinedGroup, purse: Purse }

// Returns the amount for an eligible newcomer, whose standing counts ineligible entries too.
fn Purse.share_of_newcomer(self, standing: Standing, odd_units: OddUnitRule) -> Int {
  proved require @is_well_formed(@taken.size - 1)
  proved require standing.ahead + standing.tied_earlier < @taken.size

  claim result == @due_on_joining(standing.ahead, standing.ahead + standing.tied_earlier, odd_units)

  ahead = @taken[standing.ahead]
  earlier = @taken[standing.ahead + standing.tied_earlier] - ahead
  @share(ahead, earlier + 1, earlier, odd_units)
}
