import ranking { Convention, Rank, Standing }
import ./helpers/model
import ./helpers/runners { Runner, crowd, faster }

fn by_heat(runners: [Runner]) -> List<Standing?> {
  ranking.standings(runners, faster, group: it => it.heat)
}

fn ranks_by_heat(runners: [Runner], convention: Convention) -> List<Rank?> {
  ranking.ranks(runners, faster, convention, it => it.heat)
}

data Pupil { class: Text?, mark: Int? }

test "each group is ranked apart, however they're interleaved" {
  pupils = [
    Pupil { class: "red", mark: 60 },
    Pupil { class: "blue", mark: 50 },
    Pupil { class: none, mark: 10 },
    Pupil { class: "red", mark: 70 },
    Pupil { class: "green", mark: none },
    Pupil { class: "blue", mark: 50 },
  ]

  ranks = ranking.ranks(
    pupils,
    (a, b) => ranking.higher_wins(a.mark, b.mark),
    :competition,
    group: pupil => pupil.class,
  )

  expect ranks == [2, 1, 1, 1, none, 1]
}

test "standings match the plain model" (runners: List<Runner>) {
  expect by_heat(runners) == List.filled_by(runners.size, i => model.standing_of(runners, i))
}

test "standings match the plain model in a crowd" {
  runners = crowd(each(1, 2, 3), 500)
  expect by_heat(runners) == List.filled_by(runners.size, i => model.standing_of(runners, i))
}

test "equal runners share a rank, and faster ones rank ahead" (
  runners: List<Runner>,
  convention: Convention,
) {
  ranks = ranks_by_heat(runners, convention)
  for i, a in runners {
    for j, b in runners {
      (some(a_time), some(b_time)) = (a.seconds, b.seconds) else continue
      if a.heat != b.heat { continue }
      (some(a_rank), some(b_rank)) = (ranks[i], ranks[j]) else panic("both have a time")
      if a_time < b_time { expect a_rank < b_rank }
      if a_time == b_time {
        expect (a_rank == b_rank) == (convention != :ordinal or i == j)
      }
    }
  }
}

test "a heat's fractional ranks add up to its ordinal ones" (runners: List<Runner>) {
  ranks = ranks_by_heat(runners, each(Convention.fractional, Convention.ordinal))
  for heat in 0..=2 {
    var total: Rank = 0
    for i, runner in runners {
      if runner.heat == heat and ranks[i] is some(rank) { total += rank }
    }

    finishers = model.times_in(runners, heat).size
    expect total == Rank(finishers * (finishers + 1) / 2)
  }
}
