// Compares prizes with a slow, plain version that hands out one place at a time, and checks what
// the caller's functions are asked about.

import random
import ranking { Comparison, OddUnitRule, Unpaid, lower_wins }
import ./helpers/model { Heat, Seconds }

data Racer { heat: Heat, seconds: Seconds?, is_guest: Bool }

fn amount_due(racers: [Racer], index: Size, list: [Int], odd_units: OddUnitRule) -> Int? {
  racer = racers[index]
  own_time = try racer.seconds
  if racer.is_guest { return 0 }

  times =
    racers.filter(it => it.heat == racer.heat and not it.is_guest).filter_map(it => it.seconds)
  var pool = 0, last_prize = 0
  for place, time in times.sorted() {
    if time == own_time {
      last_prize = list.get(place) else 0
      pool += last_prize
    }
  }

  tie = List.filled_by(racers.size, other => other).filter(other => racers[other] == racer)
  even = pool / tie.size
  if odd_units is :coin(coin) { return max(last_prize, even - even % coin) }

  lucky = tie.first_items(pool - even * tie.size)
  if odd_units == :spread and lucky.has(index) { even + 1 } else { even }
}

// Makes a good list for each heat. Small amounts often repeat, and large ones near the limit.
fn draw_lists(seed: u64, max_size: Int) -> List<List<Int>> {
  var rng = random.new(seed)
  List.filled_by(3, _ => {
    top = [3, 1000, 10.pow(18) / max_size][rng.below(3)]
    List.filled_by(rng.below(max_size + 1), _ => rng.below(top + 1)).sorted().reversed()
  })
}

fn faster(a: Racer, b: Racer) -> Comparison {
  if a.heat != b.heat { panic("entries of two groups were compared") }
  lower_wins(a.seconds, b.seconds)
}

// Returns the heats that have a finisher, in the order of their first ones.
fn heats_of(racers: [Racer]) -> List<Heat> {
  var heats = List<Heat>()
  for racer in racers {
    if racer.seconds is not none { heats.push_unique(racer.heat) }
  }

  heats
}

fn is_eligible_in(heats: [Heat], racer: Racer) -> Bool {
  if racer.seconds is none { panic("`is_eligible` was asked about an unrankable entry") }
  if not heats.has(racer.heat) {
    panic("`is_eligible` was asked about a group that nobody joins")
  }

  not racer.is_guest
}

fn ask_for(heat: Heat, lists: [List<Int>], edit asked: List<Heat>) -> List<Int> {
  asked.push(heat)
  lists[heat]
}

fn expect_amounts_due(racers: [Racer], lists: [List<Int>], odd_units: OddUnitRule) {
  heats = heats_of(racers)
  var asked = List<Heat>()
  payout = ranking.prizes(
    racers,
    faster,
    heat => ask_for(heat, lists, edit asked),
    odd_units,
    it => it.heat,
    it => is_eligible_in(heats, it),
  )

  due = List.filled_by(racers.size, i => amount_due(racers, i, lists[racers[i].heat], odd_units))
  var left = lists.map(list => list.sum())
  for index, racer in racers { left[racer.heat] -= due[index] else 0 }

  expect payout.amounts == due
  expect payout.unpaid == heats.map(heat => Unpaid { key: heat, amount: left[heat] })
  expect asked == heats
}

fn expect_newcomers_told_their_due(
  racers: [Racer],
  newcomers: [Racer],
  lists: [List<Int>],
  odd_units: OddUnitRule,
) {
  heats = heats_of(newcomers)
  var asked = List<Heat>()
  told = ranking.newcomer_prizes(
    racers,
    newcomers,
    faster,
    heat => ask_for(heat, lists, edit asked),
    odd_units,
    it => it.heat,
    it => is_eligible_in(heats, it),
  )

  expect told
    == newcomers.map(it => amount_due(racers + [it], racers.size, lists[it.heat], odd_units))
  expect asked == heats
}

test "entries and newcomers get what the plain version gives them" (
  racers: List<Racer>,
  newcomers: List<Racer>,
  seed: u64,
  odd_units: OddUnitRule,
) {
  lists = draw_lists(seed, 6)
  expect_amounts_due(racers, lists, odd_units)
  expect_newcomers_told_their_due(racers, newcomers, lists, odd_units)
}

fn crowd(size: Size, edit rng: random.Rng) -> List<Racer> {
  List.filled_by(size, _ => Racer {
    heat: rng.below(3),
    seconds: Seconds.of(rng.below(7)),
    is_guest: rng.below(4) == 0,
  })
}

test "they do in a crowd too, whether the lists are shorter than the groups or longer" {
  seed = u64(each(0..8))
  var rng = random.new(seed)
  racers = crowd(each(30, 400), edit rng)
  lists = draw_lists(seed, racers.size / 2)
  odd_units: OddUnitRule = each(:equal, :spread, :coin(2), :coin(100), :coin(10.pow(15)))
  expect_amounts_due(racers, lists, odd_units)
  expect_newcomers_told_their_due(racers, crowd(40, edit rng), lists, odd_units)
}

test "a coin of 1 pays what `equal` does" (racers: List<Racer>, newcomers: List<Racer>, seed: u64) {
  lists = draw_lists(seed, 6)
  answers = [OddUnitRule.equal, :coin(1)].map(
    rule => (
      ranking.prizes(
        racers,
        faster,
        heat => lists[heat],
        rule,
        it => it.heat,
        it => not it.is_guest,
      ),
      ranking.newcomer_prizes(
        racers,
        newcomers,
        faster,
        heat => lists[heat],
        rule,
        it => it.heat,
        it => not it.is_guest,
      ),
    )
  )
  expect answers[0] == answers[1]
}

test "under any coin, a faster racer is never paid less, and equal ones are paid the same" (
  racers: List<Racer>,
  seed: u64,
) {
  lists = draw_lists(seed, 6)
  coin: ranking.Coin = each(2, 100, 10.pow(17))
  amounts = ranking.prizes(
    racers,
    faster,
    heat => lists[heat],
    :coin(coin),
    it => it.heat,
    it => not it.is_guest,
  ).amounts
  for i, a in racers {
    for j, b in racers {
      if a.heat != b.heat or a.is_guest or b.is_guest { continue }
      (some(a_amount), some(b_amount)) = (amounts[i], amounts[j]) else continue
      if faster(a, b) == :better { expect a_amount >= b_amount }
      if faster(a, b) == :tied { expect a_amount == b_amount }
    }
  }
}

fn amounts_of(racers: [Racer], lists: [List<Int>], odd_units: OddUnitRule) -> List<Int?> {
  ranking.prizes(
    racers,
    faster,
    heat => lists[heat],
    odd_units,
    it => it.heat,
    it => not it.is_guest,
  ).amounts
}

test "under any rule, a racer who gets faster is never paid less" (racers: List<Racer>, seed: u64) {
  lists = draw_lists(seed, 6)
  odd_units: OddUnitRule = each(:equal, :spread, :coin(2), :coin(300), :coin(10.pow(17)))
  before = amounts_of(racers, lists, odd_units)
  for index, racer in racers {
    (some(own_time), some(was_paid)) = (racer.seconds, before[index]) else continue
    for time in 0..own_time {
      var improved = copy racers
      improved[index].seconds = Seconds.of(time)
      expect amounts_of(improved, lists, odd_units)[index] is some(paid) and paid >= was_paid
    }
  }
}
