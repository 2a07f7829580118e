// Groups have nothing to do with each other, and unrankable entries nothing to do with any group.

import ranking { Comparison, InconsistentComparison, higher_wins, lower_wins }
import ./helpers/model
import ./helpers/runners { Runner, crowd, faster }

type Mark = seconds(Int) | centimeters(Int) | absent

fn event(mark: Mark) -> Text {
  match mark {
    :seconds(_) => "sprint"
    :centimeters(_) => "jump"
    :absent => panic("`group` was asked about an unrankable entry")
  }
}

fn beats(a: Mark, b: Mark) -> Comparison {
  match (a, b) {
    (:seconds(first), :seconds(second)) => lower_wins(first, second)
    (:centimeters(first), :centimeters(second)) => higher_wins(first, second)
    else => :incomparable
  }
}

const marks: List<Mark> = [
  :seconds(12),
  :centimeters(510),
  :absent,
  :seconds(11),
  :centimeters(480),
  :seconds(12),
]

test "times and distances are ranked in their own events, though they can't be compared" {
  expect ranking.ranks(marks, beats, :competition, event) == [2, 1, none, 1, 2, 2]
  expect ranking.percentiles(marks, beats, :below, event)
    == [0.0, 50.0, none, 200.0 / 3.0, 0.0, 0.0]
  expect ranking.tiers(marks, beats, 2, :demote, event) == [2, 1, none, 1, 2, 2]
  expect ranking.newcomer_ranks(
    marks,
    [:centimeters(500), :absent, :seconds(13)],
    beats,
    :competition,
    event,
  ) == [2, none, 4]
}

test "without their events, times and distances are refused" {
  expect ranking.standings(marks, beats) fails InconsistentComparison { .. }
}

fn heat_of_finisher(runner: Runner) -> Int {
  if runner.seconds is none { panic("`group` was asked about an unrankable entry") }
  runner.heat
}

fn expect_groups_kept_apart(runners: [Runner], newcomers: [Runner]) {
  expect ranking.check_consistent(runners, faster, heat_of_finisher) succeeds
  expect ranking.standings(runners, faster, heat_of_finisher)
    == List.filled_by(runners.size, i => model.standing_of(runners, i))
  expect ranking.newcomer_standings(runners, newcomers, faster, heat_of_finisher)
    == newcomers.map(newcomer => model.standing_of(runners + [newcomer], runners.size))
}

test "`group` only sees rankable entries, and `compare` only those of one group" (
  runners: List<Runner>,
  newcomers: List<Runner>,
) {
  expect_groups_kept_apart(runners, newcomers)
}

test "groups are kept apart in a crowd" { expect_groups_kept_apart(crowd(4, 500), crowd(5, 60)) }
