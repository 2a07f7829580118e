// Ranks and pays a million entries in several shapes. Work that grew with the square of their
// number would never finish.
import ranking { OddUnitRule, Rank, lower_wins }

const size = 1_000_000

type Divisor = Int where it >= 1

fn main() {
  // 7919 shares no factor with the size, so this has each number below it once.
  scores = List.filled_by(size, i => i * 7919 % size)
  for tie_size in [1, 1000, size] { check_ties(scores, tie_size) }
  for groups in [100, size / 64, size] { check_groups(scores, groups) }
  check_newcomers(scores)
  check_newcomers_to_one_tie(scores)
  check_one_pool(:equal, share: 500_000, lucky: 0, unpaid: 500_000)
  check_one_pool(:spread, share: 500_000, lucky: 500_000, unpaid: 0)
  check_one_pool(:coin(300), share: 499_800, lucky: 0, unpaid: 200_500_000)
  check_pairs_in_coins()
  for groups in [1, size / 64, size] { check_prizes_in_groups(scores, groups) }

  // This does try every pair, so it gets fewer entries. Trying every triple would never finish.
  ranking.check_consistent(List.filled_by(10_000, i => i % 100), (a, b) => lower_wins(a, b))
}

fn check_ties(scores: [Int], tie_size: Divisor) {
  ranks = ranking.ranks(scores, (a, b) => lower_wins(a / tie_size, b / tie_size), :competition)
  if ranks != scores.map(score => some(Rank(score / tie_size * tie_size + 1))) {
    panic("wrong ranks with ties of {tie_size}")
  }
}

fn check_groups(scores: [Int], groups: Divisor) {
  ranks = ranking.ranks(scores, (a, b) => lower_wins(a, b), :dense, group: score => score % groups)
  if ranks != scores.map(score => some(Rank(score / groups + 1))) {
    panic("wrong ranks in {groups} groups")
  }
}

fn check_newcomers(scores: [Int]) {
  ranks = ranking.newcomer_ranks(scores, scores, (a, b) => lower_wins(a, b), :fractional)
  if ranks != scores.map(score => some(Rank(score) + 1.5)) { panic("wrong ranks for newcomers") }
}

// Only the first newcomer that doesn't join the tie is tried against all of it.
fn check_newcomers_to_one_tie(scores: [Int]) {
  ranks = ranking.newcomer_ranks(List.filled(size, 7), scores, lower, :dense)
  if ranks != scores.map(score => some(Rank(1 + Int(score > 7)))) {
    panic("wrong ranks for newcomers to one tie")
  }
}

fn lower(a: Int, b: Int) -> ranking.Comparison { lower_wins(a, b) }

// Returns the prizes `top`, `top` - 1 and so on, down to 1.
fn countdown(top: Size) -> List<Int> { List.filled_by(top, place => top - place) }

// Everyone ties, and there's a prize for every place. The first `lucky` entries get an odd unit.
fn check_one_pool(odd_units: OddUnitRule, share: Int, lucky: Int, unpaid: Int) {
  scores = List.filled(size, 7)
  payout = ranking.prizes(scores, lower, _ => countdown(size), odd_units)
  if payout.amounts != List.filled_by(size, i => some(share + Int(i < lucky)))
      or payout.unpaid.map(it => it.amount) != [unpaid] {
    panic("wrong prizes under {odd_units}")
  }

  told = ranking.newcomer_prizes(scores, scores[..100_000], lower, _ => countdown(size), odd_units)
  if told != List.filled(100_000, some(share)) {
    panic("wrong prizes for newcomers under {odd_units}")
  }
}

// The entries tie in pairs, whose shares would round to 0, so each gets the prize of its last
// place.
fn check_pairs_in_coins() {
  scores = List.filled_by(size + 1, i => i / 2)
  payout = ranking.prizes(scores, lower, _ => countdown(size + 5), :coin(2 * size))
  if payout.amounts
      != scores.map(score => some(if score < size / 2 { size + 4 - 2 * score } else { 5 })) {
    panic("wrong prizes for pairs")
  }

  newcomers = scores[..100_000]
  told =
    ranking.newcomer_prizes(scores, newcomers, lower, _ => countdown(size + 5), :coin(2 * size))
  if told != newcomers.map(score => some(size + 3 - 2 * score)) {
    panic("wrong prizes for newcomers to pairs")
  }
}

fn check_prizes_in_groups(scores: [Int], groups: Divisor) {
  top = size / groups
  payout = ranking.prizes(scores, lower, _ => countdown(top), :equal, score => score % groups)
  if payout.amounts != scores.map(score => some(top - score / groups))
      or payout.unpaid.map(it => it.amount) != List.filled(groups, 0) {
    panic("wrong prizes in {groups} groups")
  }
}
