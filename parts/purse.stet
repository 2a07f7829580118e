// Shares out one group's prize list along its lineup.

part of ranking

// What happens to the units that are left when a tie's pool doesn't divide evenly.
pub type OddUnitRule =
  | equal   // They stay unpaid.
  | spread  // They go one each to the tie's earliest eligible entries.

pub data Payout<Group> {
  // Each entry's amount, at its index. It's none for an unrankable entry.
  amounts: List<Int?>,
  // One for each group that has a rankable entry, in the order of their first rankable entries.
  unpaid: List<Unpaid<Group>>,
}

// What's left of the prize list of the group with this key.
pub data Unpaid<Group> { key: Group, amount: Int }

// The amount for this place, counting from 1, is the list's first that's negative, is more than the
// one before it, or takes the total past 10^18.
pub data BadPrizeList { place: Size }

BadPrizeList is Shown {
  fn text(self) -> Text {
    "prize {@place} is negative, is more than the one before it, or takes the total past 10^18"
  }
}

const max_prize_total = 1_000_000_000_000_000_000

// Both lists are running totals, so that a tie's pool takes no pass over the tie or its prizes.
type Purse {
  // What the whole prize list adds up to.
  total: Int,
  // totals[n] is what the first n prizes add up to, as far as the group and a newcomer can reach.
  totals: List<Int>,
  // taken[n] is how many prize places the lineup's first n entries take up.
  taken: List<Int>,
}

fn Purse.new<Entry>(
  prize_list: [Int],
  entries: [Entry],
  order: [Int],
  is_eligible: fn(Entry) -> Bool,
) -> Purse fails BadPrizeList {
  Purse {
    total: checked_total(prize_list),
    totals: running_totals(prize_list.first_items(order.size + 1)),
    taken: places_taken(entries, order, is_eligible),
  }
}

fn checked_total(prize_list: [Int]) -> Int fails BadPrizeList {
  var total = 0
  for at, amount in prize_list {
    if amount < 0 or (at > 0 and amount > prize_list[at - 1]) or amount > max_prize_total - total {
      fail BadPrizeList { place: at + 1 }
    }

    total += amount
  }

  total
}

fn running_totals(amounts: [Int]) -> List<Int> {
  var totals = List.filled(amounts.size + 1, 0)
  for at, amount in amounts { totals[at + 1] = totals[at] + amount }
  totals
}

fn places_taken<Entry>(
  entries: [Entry],
  order: [Int],
  is_eligible: fn(Entry) -> Bool,
) -> List<Int> {
  var taken = List.filled(order.size + 1, 0)
  for at, index in order { taken[at + 1] = taken[at] + Int(is_eligible(entries[index])) }
  taken
}

// What the first `count` places are worth. Those past the end of the list add nothing.
fn Purse.worth(self, count: Int) -> Int { @totals[min(count, @totals.size - 1)] }

// Returns the amount for one of a tie of `size` eligible entries, which has `ahead` eligible ones
// before it. `earlier` is how many of the tie were passed before this one.
fn Purse.share(self, ahead: Int, size: Int, earlier: Int, odd_units: OddUnitRule) -> Int {
  pool = @worth(ahead + size) - @worth(ahead)
  match odd_units {
    :equal => pool / size
    :spread => pool / size + Int(earlier < pool % size)
  }
}

// Writes each member's amount at its entry's index, and returns what's left unpaid.
fn Purse.pay(self, lineup: Lineup, odd_units: OddUnitRule, edit amounts: [Int?]) -> Int {
  var unpaid = @total
  for tie in 0..lineup.bounds.size - 1 {
    start = lineup.bounds[tie]
    end = lineup.bounds[tie + 1]
    for at in start..end {
      amount = @amount_at(at, start, end, odd_units)
      amounts[lineup.order[at]] = amount
      unpaid -= amount
    }
  }

  unpaid
}

// Returns the amount for this position of the lineup, whose tie has the positions start..end.
fn Purse.amount_at(self, at: Int, start: Int, end: Int, odd_units: OddUnitRule) -> Int {
  is_eligible = @taken[at + 1] > @taken[at]
  if not is_eligible { return 0 }

  ahead = @taken[start]
  @share(ahead, @taken[end] - ahead, @taken[at] - ahead, odd_units)
}

// What's worked out once for a group, however many newcomers join it.
type Contest { lineup: Lineup, purse: Purse }

// Returns the amount for an eligible newcomer, whose standing counts ineligible entries too.
fn Purse.share_of_newcomer(self, standing: Standing, odd_units: OddUnitRule) -> Int {
  ahead = @taken[standing.ahead]
  earlier = @taken[standing.ahead + standing.tied_earlier] - ahead
  @share(ahead, earlier + 1, earlier, odd_units)
}
