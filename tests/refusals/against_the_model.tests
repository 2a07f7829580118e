// A table of results can stand for any comparison that gives the same answer each time. The model
// says which tables have to be refused.

import random
import ranking { BadPrizeList, Comparison, InconsistentComparison, lower_wins }
import ../helpers/model

// The entries are the numbers from 0, so each is its own index.
data Season { results: List<List<Comparison>>, groups: List<Int> }

fn Season.entries(self) -> List<Int> { List.filled_by(@groups.size, entry => entry) }

fn Season.compare(self, a: Int, b: Int) -> Comparison { @results[a][b] }

// Returns the rankable entries of this one's group, or none of them if it's unrankable.
fn Season.rivals(self, entries: [Int], entry: Int) -> List<Int> {
  if @compare(entry, entry) == :incomparable { return [] }
  entries.filter(
    other => @compare(other, other) != :incomparable and @groups[other] == @groups[entry]
  )
}

fn Season.is_muddled(self, rivals: [Int]) -> Bool {
  not model.can_be_ordered(rivals, (a, b) => @compare(a, b))
}

fn Season.each_group(self) -> List<List<Int>> {
  entries = @entries()
  Set.of(entries.map(entry => @rivals(entries, entry))).keys()
}

fn Season.is_to_blame(self, rivals: [Int], refusal: InconsistentComparison) -> Bool {
  rivals.has(refusal.first) and rivals.has(refusal.second) and @is_muddled(rivals)
}

fn Season.expect_fair_ranks_or_a_true_refusal(self) {
  ranks = ranking.ranks(
    @entries(),
    (a, b) => @compare(a, b),
    :competition,
    it => @groups[it],
  ) catch refusal {
    expect @each_group().any(rivals => @is_to_blame(rivals, refusal))
    return
  }

  for rivals in @each_group().filter(it => it.size <= 64) {
    expect not @is_muddled(rivals)
    for entry in rivals {
      expect ranks[entry]
        == ranking.Rank(1 + rivals.count(other => @compare(other, entry) == :better))
    }
  }
}

// The last `count` entries come as newcomers.
fn Season.expect_fair_newcomers_or_a_true_refusal(self, count: Size) {
  var entries = @entries()
  newcomers = entries.split_off(entries.size - count)
  joined = newcomers.map(newcomer => @rivals(entries + [newcomer], newcomer))
  ranks = ranking.newcomer_ranks(
    entries,
    newcomers,
    (a, b) => @compare(a, b),
    :competition,
    it => @groups[it],
  ) catch refusal {
    expect joined.any(rivals => @is_to_blame(rivals, refusal))
    return
  }

  for at, rivals in joined {
    if rivals.is_empty() or rivals.size > 64 { continue }
    expect not @is_muddled(rivals)
    expect ranks[at]
      == ranking.Rank(1 + rivals.count(other => @compare(other, newcomers[at]) == :better))
  }
}

fn Season.expect_an_exact_check(self) {
  ranking.check_consistent(@entries(), (a, b) => @compare(a, b), it => @groups[it]) catch refusal {
    expect @each_group().any(rivals => @is_to_blame(rivals, refusal))
    return
  }

  expect not @each_group().any(rivals => @is_muddled(rivals))
}

fn refusal_from<Answer>(
  call: fn() -> Answer fails InconsistentComparison | BadPrizeList,
) -> InconsistentComparison? {
  _ = call() catch failure {
    match failure {
      InconsistentComparison(refusal) => return refusal
      BadPrizeList(_) => panic("a good list was refused")
    }
  }

  none
}

fn is_odd(entry: Int) -> Bool { entry % 2 == 1 }

// Half of the entries are ineligible, which mustn't change a refusal or its indexes.
fn Season.expect_prizes_refused_as_ranks_are(self) {
  entries = @entries()
  expect refusal_from(
    () => ranking.prizes(
      entries,
      (a, b) => @compare(a, b),
      _ => [100, 50],
      :spread,
      it => @groups[it],
      is_odd,
    )
  ) == refusal_from(() => ranking.standings(entries, (a, b) => @compare(a, b), it => @groups[it]))
}

fn Season.expect_newcomer_prizes_refused_as_ranks_are(self, count: Size) {
  var entries = @entries()
  newcomers = entries.split_off(entries.size - count)
  expect refusal_from(
    () => ranking.newcomer_prizes(
      entries,
      newcomers,
      (a, b) => @compare(a, b),
      _ => [100, 50],
      :spread,
      it => @groups[it],
      is_odd,
    )
  )
    == refusal_from(
      () => ranking.newcomer_standings(
        entries,
        newcomers,
        (a, b) => @compare(a, b),
        it => @groups[it],
      )
    )
}

fn Season.expect_as_the_model_says(self) {
  @expect_an_exact_check()
  @expect_fair_ranks_or_a_true_refusal()
  @expect_prizes_refused_as_ranks_are()
  for count in 1..=2 {
    @expect_fair_newcomers_or_a_true_refusal(count)
    @expect_newcomer_prizes_refused_as_ranks_are(count)
  }
}

test "every table of two entries is refused just if it's inconsistent" {
  results = List.filled_by(2, _ => List.filled_by(2, _ => each(Comparison.all)))
  Season { results, groups: [0, each(0, 1)] }.expect_as_the_model_says()
}

test "every table of three entries that tie with themselves is refused just if it's inconsistent" {
  // Each table is a number's digits in base 4.
  for number in 0..4.pow(6) {
    said = List.filled_by(6, place => Comparison.all[number / 4.pow(place) % 4])
    results: List<List<Comparison>> = [
      [:tied, said[0], said[1]],
      [said[2], :tied, said[3]],
      [said[4], said[5], :tied],
    ]

    Season { results, groups: [0, 0, 0] }.expect_as_the_model_says()
  }
}

// Goes by scores, a few of which are missing, and then changes up to two results or whole matches.
fn nearly_consistent(size: Size, edit rng: random.Rng) -> Season {
  spread = 1 + rng.below(2 * size)
  scores =
    List.filled_by(size, _ => if rng.below(30) == 0 { none } else { some(rng.below(spread)) })
  var results = scores.map(a => scores.map(b => lower_wins(a, b)))
  for _ in 0..rng.below(3) {
    // The last entry is also a newcomer, so it gets more than its share.
    a = if rng.below(3) == 0 { size - 1 } else { rng.below(size) }
    b = rng.below(size)
    if rng.below(2) == 0 {
      results[a][b] = Comparison.all[rng.below(4)]
    } else {
      goals = rng.below(3)
      results[a][b] = lower_wins(goals, 1)
      results[b][a] = lower_wins(1, goals)
    }
  }

  group_count = 1 + rng.below(2)
  Season { results, groups: List.filled_by(size, _ => rng.below(group_count)) }
}

test "a few odd results are refused just if they make a group inconsistent" (seed: u64) {
  var rng = random.new(seed)
  for size in [4, 5, 6 + rng.below(55), 64 + rng.below(5)] {
    nearly_consistent(size, edit rng).expect_as_the_model_says()
  }
}
