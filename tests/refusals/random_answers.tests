// A comparison may change its mind, or answer at random. The call then answers or is refused, and
// never panics.

import random
import ranking { Comparison, Standing, lower_wins }

// Gives these answers in turn, whatever it's asked, as a tie-break by coin toss would.
fn next_answer(answers: [Comparison], edit asked: Size) -> Comparison {
  asked += 1
  answers.get(asked - 1) else :tied
}

test "a comparison that changes its mind about an entry doesn't cause a panic" {
  var asked: Size = 0
  found = ranking.ranks([7], (_, _) => next_answer([:tied, :tied, :better], edit asked), :dense)
  expect found == [1]
}

// Answers at random once in `size * 10` times, so that some calls get through and some don't.
fn mostly_right(a: Int, b: Int, size: Size, edit rng: random.Rng) -> Comparison {
  if rng.below(size * 10 + 1) == 0 { Comparison.all[rng.below(4)] } else { lower_wins(a, b) }
}

// Whatever their order, the ranked entries take each ordinal place once.
fn expect_one_of_each_place(found: [Standing?]) {
  places = found.filter_map(standing => standing?.rank(:ordinal)).sorted()
  expect places == List.filled_by(places.size, at => ranking.Rank(at + 1))
}

test "a comparison that sometimes answers at random is refused, or gets an answer for each entry" {
  size = each(1, 2, 3, 8, 100)
  var rng = random.new(1), refused = 0
  for _ in 0..500 {
    scores = List.filled_by(size, _ => rng.below(5))
    {
      found = ranking.standings(scores, (a, b) => mostly_right(a, b, size, edit rng))
      expect found.size == size
      expect_one_of_each_place(found)

      newcomers = [0, 2, 9]
      told =
        ranking.newcomer_standings(scores, newcomers, (a, b) => mostly_right(a, b, size, edit rng))
      expect told.size == newcomers.size
    } catch refusal {
      expect refusal.first < size + 3 and refusal.second < size + 3
      refused += 1
    }
  }

  expect 0 < refused < 500
}

test "`check_consistent` passes or refuses a comparison that sometimes answers at random" {
  size = each(1, 2, 3, 8)
  var rng = random.new(1), refused = 0
  for _ in 0..500 {
    scores = List.filled_by(size, _ => rng.below(5))
    ranking.check_consistent(scores, (a, b) => mostly_right(a, b, size, edit rng)) catch refusal {
      expect refusal.first < size and refusal.second < size
      refused += 1
    }
  }

  expect 0 < refused < 500
}

test "a comparison and a test of eligibility that answer at random never overspend a purse" {
  size = each(1, 2, 3, 8, 100)
  odd_units: ranking.OddUnitRule = each(:spread, :coin(60))
  var rng = random.new(1), eligibility_rng = random.new(2), refused = 0
  for _ in 0..500 {
    scores = List.filled_by(size, _ => rng.below(5))
    {
      payout = ranking.prizes(
        scores,
        (a, b) => mostly_right(a, b, size, edit rng),
        _ => [100, 50, 7],
        odd_units,
        is_eligible: _ => eligibility_rng.below(2) == 0,
      )
      amounts = payout.amounts.filter_map(amount => amount) + payout.unpaid.map(it => it.amount)
      expect amounts.all(amount => amount >= 0) and amounts.sum() == 157 * payout.unpaid.size

      told = ranking.newcomer_prizes(
        scores,
        [0, 2, 9],
        (a, b) => mostly_right(a, b, size, edit rng),
        _ => [100, 50, 7],
        odd_units,
        is_eligible: _ => eligibility_rng.below(2) == 0,
      )
      expect told.size == 3 and told.filter_map(amount => amount).all(amount => 0 <= amount <= 100)
    } catch ranking.InconsistentComparison(_) {
      refused += 1
    }
  }

  expect 0 < refused < 500
}
