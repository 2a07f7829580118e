import ranking { higher_wins, lower_wins }

const nan = 0.0 / 0.0

test "the lower or the higher score wins, as asked" {
  expect lower_wins(1, 2) == :better and lower_wins(2, 1) == :worse and lower_wins(2, 2) == :tied
  expect higher_wins(1, 2) == :worse and higher_wins(2, 1) == :better and higher_wins(2, 2) == :tied
}

test "a missing score or a NaN can't be compared with anything" {
  odd: F64? = each(none, some(nan))
  other: F64? = each(none, some(nan), some(1.0))
  expect lower_wins(odd, other) == :incomparable and lower_wins(other, odd) == :incomparable
  expect higher_wins(odd, other) == :incomparable
}

test "infinities and signed zeros are ordinary scores" {
  expect lower_wins(0.0, -0.0) == :tied
  expect lower_wins(F64.infinity(), F64.infinity()) == :tied
  expect lower_wins(F64.max_value(), F64.infinity()) == :better
}

test "a tuple's later parts break ties" {
  expect higher_wins((9, 1), (8, 5)) == :better
  expect higher_wins((9, 1), (9, 5)) == :worse
  expect higher_wins((9, nan), (9, nan)) == :incomparable
}
