// Pays generated runners, compares that with the plain model, and checks what the caller's
// functions are asked about.

import random
import ranking { OddUnitRule, Payout, Unpaid }
import ./helpers/model { amount_due }
import ./helpers/runners { Heat, Runner, Seconds, crowd, faster }

// Makes a good list for each heat. Small amounts often repeat, and large ones near the limit.
fn draw_lists(seed: u64, max_size: Int) -> List<List<Int>> {
  var rng = random.new(seed)
  List.filled_by(3, _ => {
    top = [3, 1000, 10.pow(18) / max_size][rng.below(3)]
    List.filled_by(rng.below(max_size + 1), _ => rng.below(top + 1)).sorted().reversed()
  })
}

// Returns the heats that have a finisher, in the order of their first ones.
fn heats_of(runners: [Runner]) -> List<Heat> {
  var heats = List<Heat>()
  for runner in runners {
    if runner.seconds is not none { heats.push_unique(runner.heat) }
  }

  heats
}

fn is_eligible_in(heats: [Heat], runner: Runner) -> Bool {
  if runner.seconds is none { panic("`is_eligible` was asked about an unrankable entry") }
  if not heats.has(runner.heat) {
    panic("`is_eligible` was asked about a group that nobody joins")
  }

  not runner.is_guest
}

fn ask_for(heat: Heat, lists: [List<Int>], edit asked: List<Heat>) -> List<Int> {
  asked.push(heat)
  lists[heat]
}

fn expect_amounts_due(runners: [Runner], lists: [List<Int>], odd_units: OddUnitRule) {
  heats = heats_of(runners)
  var asked = List<Heat>()
  payout = ranking.prizes(
    runners,
    faster,
    heat => ask_for(heat, lists, edit asked),
    odd_units,
    it => it.heat,
    it => is_eligible_in(heats, it),
  )

  due = List.filled_by(runners.size, i => amount_due(runners, i, lists[runners[i].heat], odd_units))
  var left = lists.map(list => list.sum())
  for index, runner in runners { left[runner.heat] -= due[index] else 0 }

  expect payout.amounts == due
  expect payout.unpaid == heats.map(heat => Unpaid { key: heat, amount: left[heat] })
  expect asked == heats
}

fn expect_newcomers_told_their_due(
  runners: [Runner],
  newcomers: [Runner],
  lists: [List<Int>],
  odd_units: OddUnitRule,
) {
  heats = heats_of(newcomers)
  var asked = List<Heat>()
  told = ranking.newcomer_prizes(
    runners,
    newcomers,
    faster,
    heat => ask_for(heat, lists, edit asked),
    odd_units,
    it => it.heat,
    it => is_eligible_in(heats, it),
  )

  expect told
    == newcomers.map(it => amount_due(runners + [it], runners.size, lists[it.heat], odd_units))
  expect asked == heats
}

test "entries and newcomers get what the plain version gives them" (
  runners: List<Runner>,
  newcomers: List<Runner>,
  seed: u64,
  odd_units: OddUnitRule,
) {
  lists = draw_lists(seed, 6)
  expect_amounts_due(runners, lists, odd_units)
  expect_newcomers_told_their_due(runners, newcomers, lists, odd_units)
}

test "they do in a crowd too, whether the lists are shorter than the groups or longer" {
  seed = u64(each(0..8))
  runners = crowd(seed, each(30, 400))
  lists = draw_lists(seed, runners.size / 2)
  odd_units: OddUnitRule = each(:equal, :spread, :coin(2), :coin(100), :coin(10.pow(15)))
  expect_amounts_due(runners, lists, odd_units)
  expect_newcomers_told_their_due(runners, crowd(seed + 8, 40), lists, odd_units)
}

fn payout_of(runners: [Runner], lists: [List<Int>], odd_units: OddUnitRule) -> Payout<Heat> {
  ranking.prizes(
    runners,
    faster,
    heat => lists[heat],
    odd_units,
    it => it.heat,
    it => not it.is_guest,
  )
}

test "a coin of 1 pays what `equal` does" (
  runners: List<Runner>,
  newcomers: List<Runner>,
  seed: u64,
) {
  lists = draw_lists(seed, 6)
  answers = [OddUnitRule.equal, :coin(1)].map(
    rule => (
      payout_of(runners, lists, rule),
      ranking.newcomer_prizes(
        runners,
        newcomers,
        faster,
        heat => lists[heat],
        rule,
        it => it.heat,
        it => not it.is_guest,
      ),
    )
  )
  expect answers[0] == answers[1]
}

test "under any coin, a faster runner is never paid less, and equal ones are paid the same" (
  runners: List<Runner>,
  seed: u64,
) {
  lists = draw_lists(seed, 6)
  coin: ranking.Coin = each(2, 100, 10.pow(17))
  amounts = payout_of(runners, lists, :coin(coin)).amounts
  for i, a in runners {
    for j, b in runners {
      if a.heat != b.heat or a.is_guest or b.is_guest { continue }
      (some(a_amount), some(b_amount)) = (amounts[i], amounts[j]) else continue
      if faster(a, b) == :better { expect a_amount >= b_amount }
      if faster(a, b) == :tied { expect a_amount == b_amount }
    }
  }
}

test "under any rule, a runner who gets faster is never paid less" (
  runners: List<Runner>,
  seed: u64,
) {
  lists = draw_lists(seed, 6)
  odd_units: OddUnitRule = each(:equal, :spread, :coin(2), :coin(300), :coin(10.pow(17)))
  before = payout_of(runners, lists, odd_units).amounts
  for index, runner in runners {
    (some(own_time), some(was_paid)) = (runner.seconds, before[index]) else continue
    for time in 0..own_time {
      var improved = copy runners
      improved[index].seconds = Seconds.of(time)
      expect payout_of(improved, lists, odd_units).amounts[index] is some(paid) and paid >= was_paid
    }
  }
}
