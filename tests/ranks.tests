import ranking { Convention, Rank, higher_wins, lower_wins }

fn race(times: [F64?], convention: Convention) -> List<Rank?> {
  ranking.ranks(times, (a, b) => lower_wins(a, b), convention)
}

test "two runners share second place" {
  times: List<F64?> = [12.0, 11.0, 10.0, 11.0]
  expect race(times, :competition) == [4, 2, 1, 2]
  expect race(times, :dense) == [3, 2, 1, 2]
  expect race(times, :ordinal) == [4, 2, 1, 3]
  expect race(times, :fractional) == [4, 2.5, 1, 2.5]
}

test "unrankable entries are marked, and cost nobody a place" {
  expect race([none, 11.0, 0.0 / 0.0, 10.0], each(Convention.all)) == [none, 2, none, 1]
}

test "there may be nothing to rank" {
  expect race([], each(Convention.all)) == []
  expect race([none, none], each(Convention.all)) == [none, none]
}

test "everyone may tie" {
  times: List<F64?> = [7.0, 7.0, 7.0]
  expect race(times, :competition) == [1, 1, 1]
  expect race(times, :dense) == [1, 1, 1]
  expect race(times, :ordinal) == [1, 2, 3]
  expect race(times, :fractional) == [2, 2, 2]
}

data Team { name: Text, points: Int, goals: Int }

test "a second score breaks some ties" {
  teams = [
    Team { name: "Rovers", points: 9, goals: 4 },
    Team { name: "United", points: 9, goals: 7 },
    Team { name: "City", points: 6, goals: 9 },
    Team { name: "Town", points: 9, goals: 4 },
  ]

  ranks = ranking.ranks(
    teams,
    (a, b) => higher_wins((a.points, a.goals), (b.points, b.goals)),
    :competition,
  )

  expect ranks == [2, 1, 4, 2]
}
