// Ranks a million entries in several shapes. Work that grew with the square of their number would
// never finish.
import ranking { Rank, lower_wins }

const size = 1_000_000

type Divisor = Int where it >= 1

fn main() {
  // 7919 shares no factor with the size, so this has each number below it once.
  scores = List.filled_by(size, i => i * 7919 % size)
  for tie_size in [1, 1000, size] { check_ties(scores, tie_size) }
  for groups in [100, size / 64, size] { check_groups(scores, groups) }
  check_newcomers(scores)

  // This does try every pair, so it gets fewer entries. Trying every triple would never finish.
  ranking.check_consistent(List.filled_by(10_000, i => i % 100), (a, b) => lower_wins(a, b))
}

fn check_ties(scores: [Int], tie_size: Divisor) {
  ranks = ranking.ranks(scores, (a, b) => lower_wins(a / tie_size, b / tie_size), :competition)
  if ranks != scores.map(score => some(Rank(score / tie_size * tie_size + 1))) {
    panic("wrong ranks with ties of {tie_size}")
  }
}

fn check_groups(scores: [Int], groups: Divisor) {
  ranks = ranking.ranks(scores, (a, b) => lower_wins(a, b), :dense, group: score => score % groups)
  if ranks != scores.map(score => some(Rank(score / groups + 1))) {
    panic("wrong ranks in {groups} groups")
  }
}

fn check_newcomers(scores: [Int]) {
  ranks = ranking.newcomer_ranks(scores, scores, (a, b) => lower_wins(a, b), :fractional)
  if ranks != scores.map(score => some(Rank(score) + 1.5)) { panic("wrong ranks for newcomers") }
}
