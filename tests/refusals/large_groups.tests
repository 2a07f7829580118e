// In a group of more than 64, an entry or a newcomer is only checked against a few others. Each
// slip here gets one answer wrong, which just one of those checks can see.

import ranking { Comparison, InconsistentComparison, lower_wins }

// These are 22 ties of three: 0, 1, 2, then 20, 21, 22, and so on.
const entries: List<Int> = List.filled_by(66, i => i / 3 * 20 + i % 3)

data Slip { first: Int, second: Int, answer: Comparison }

// The lower tens win, apart from the one slip.
fn Slip.compare(self, a: Int, b: Int) -> Comparison {
  if a == @first and b == @second { @answer } else { lower_wins(a / 10, b / 10) }
}

// A number that isn't among the entries is the newcomer.
fn refusal_naming(first: Int, second: Int) -> InconsistentComparison {
  InconsistentComparison {
    first: entries.find(first) else entries.size,
    second: entries.find(second) else entries.size,
  }
}

fn expect_newcomer_refused(newcomer: Int, slip: Slip, refusal: InconsistentComparison) {
  expect ranking.newcomer_standings(entries, [newcomer], (a, b) => slip.compare(a, b)) fails refusal
}

// The group is refused when it's ranked, and when a newcomer joins it far from the slip.
fn expect_group_refused(slip: Slip) {
  refusal = refusal_naming(slip.first, slip.second)
  expect ranking.standings(entries, (a, b) => slip.compare(a, b)) fails refusal
  expect_newcomer_refused(999, slip, refusal)
}

test "in a large group, an entry has to tie with itself" {
  entry = each(0, 200, 201, 202)
  expect_group_refused(Slip { first: entry, second: entry, answer: each(:better, :worse) })
}

test "in a large group, the last of a tie has to beat the first of the next" {
  (first, second) = each((2, 20), (202, 220))
  expect_group_refused(Slip { first, second, answer: each(:tied, :worse, :incomparable) })
}

test "in a large group, the first of a tie has to beat each entry that joins the next" {
  (first, second) = each((0, 21), (200, 221), (200, 222))
  expect_group_refused(Slip { first, second, answer: each(:tied, :worse, :incomparable) })
}

test "in a large group, each entry of the first tie has to beat the last entry" {
  expect_group_refused(Slip {
    first: each(0, 1, 2),
    second: 422,
    answer: each(:tied, :worse, :incomparable),
  })
}

test "in a large group, a newcomer has to tie with itself" {
  slip = Slip { first: 205, second: 205, answer: each(:better, :worse) }
  expect_newcomer_refused(205, slip, refusal_naming(205, 205))
}

test "in a large group, the entry at a newcomer's place has to be comparable with it" {
  (entry, newcomer) = each((200, 205), (220, 210))
  slip = Slip { first: entry, second: newcomer, answer: :incomparable }
  expect_newcomer_refused(newcomer, slip, refusal_naming(entry, newcomer))
}

test "in a large group, a newcomer has to agree with both ends of each tie around it" {
  entry = each(180, 182, 200, 202, 220, 222)
  answer = each(Comparison.all.filter(wrong => wrong != lower_wins(20, entry / 10)))
  expect_newcomer_refused(
    205,
    Slip { first: 205, second: entry, answer },
    refusal_naming(entry, 205),
  )
}

fn head_to_head(a: Int, b: Int) -> Comparison {
  if max(a, b) > 2 { return lower_wins(a, b) }
  if a == b { :tied } else if (a + 1) % 3 == b { :better } else { :worse }
}

// README.md warns of this. Each beats the next, so no check of neighbors can see the circle.
test "three teams that beat each other in a circle aren't noticed among 65" {
  expect ranking.ranks(List.filled_by(65, team => team), head_to_head, :competition)[..3]
    == [1, 2, 3]
}
