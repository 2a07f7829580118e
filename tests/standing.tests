import ranking { Convention, Rank, Standing }

// The second of four entries that are tied, behind three that share one place.
const standing = Standing { ahead: 3, distinct_ahead: 1, tied_earlier: 1, tied_later: 2, behind: 5 }

test "a standing gives a rank under each convention" {
  expect standing.rank(:competition) == 4
  expect standing.rank(:dense) == 2
  expect standing.rank(:ordinal) == 5
  expect standing.rank(:fractional) == 5.5
  expect standing.tie_size() == 4 and standing.group_size() == 12
}

test "a rank prints its half only if it has one" {
  expect "{Convention.all.map(convention => standing.rank(convention))}" == "[4, 2, 5, 5.5]"
  expect "{Standing { ..standing, ahead: 99 }.rank(:competition)}" == "100"
}

test "a fractional rank is exact where a float wouldn't be" {
  expect "{Standing { ..standing, ahead: 1 << 55 }.rank(:fractional)}" == "36028797018963970.5"
}

test "a rank's text is what it prints as" { expect standing.rank(:competition).text() == "4" }

// The difference between two ranks is a Rank too, so these may be negative.
test "however a rank is written out, it's exact and has no needless zero" (rank: Rank) {
  written = each("{rank}", rank.text())
  expect Rank.read(written) == rank
  expect written.has('.') == (rank.units % 10 != 0)
}
