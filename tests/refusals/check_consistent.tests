// `check_consistent` tries every pair at any size. against_the_model.tests shows that it's exact.

import ranking { InconsistentComparison, lower_wins }
import ../helpers/comparisons { counted, hidden_chain, within_one }

test "`check_consistent` finds what the quick checks miss" {
  refusal = InconsistentComparison { first: 1, second: 2 }
  expect ranking.check_consistent(hidden_chain(65), within_one) fails refusal
}

test "`check_consistent` passes if there's nothing to rank" {
  scores: List<Int?> = each([], [none, none])
  expect ranking.check_consistent(scores, within_one) succeeds
}

test "apart from sorting, `check_consistent` asks about each pair once each way round" {
  distinct = each(1, 20, 400)
  scores = List.filled_by(400, i => i * 7919 % distinct)
  var asked = 0
  ranking.check_consistent(scores, (a, b) => counted(lower_wins(a, b), edit asked))
  expect 400 * 400 <= asked <= 400 * 400 + 400 * 20
}
