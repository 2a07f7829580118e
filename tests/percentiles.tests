import ranking { PercentileRule, Standing, higher_wins }
import ./helpers/model
import ./helpers/runners { Runner, faster }

fn percentiles(marks: [Int?], rule: PercentileRule) -> List<F64?> {
  ranking.percentiles(marks, (a, b) => higher_wins(a, b), rule)
}

test "the rule says how much of a tie counts" {
  marks: List<Int?> = [70, 90, none, 70, 40]
  expect percentiles(marks, :below) == [25.0, 75.0, none, 25.0, 0.0]
  expect percentiles(marks, :at_or_below) == [75.0, 100.0, none, 75.0, 25.0]
  expect percentiles(marks, :midpoint) == [50.0, 87.5, none, 50.0, 12.5]
}

test "a lone entry is in the middle by default" {
  expect ranking.percentiles([3], (a, b) => higher_wins(a, b)) == [50.0]
}

test "a whole percentile has no rounding error" {
  marks = List.filled_by(100, mark => some(mark))
  expect percentiles(marks, :below) == List.filled_by(100, mark => some(F64(mark)))
}

test "the first is at exactly 100 and the last at exactly 0, however large the group" (
  others: Size,
) {
  alone = Standing { ahead: 0, distinct_ahead: 0, tied_earlier: 0, tied_later: 0, behind: 0 }
  expect Standing { ..alone, behind: others }.percentile(:at_or_below) == 100.0
  expect Standing { ..alone, ahead: others, distinct_ahead: others }.percentile(:below) == 0.0
}

test "a percentile is the share of the heat that the rule counts" (
  runners: List<Runner>,
  rule: PercentileRule,
) {
  found = ranking.percentiles(runners, faster, rule, it => it.heat)
  for index, runner in runners {
    own = runner.seconds else {
      expect found[index] is none
      continue
    }

    times = model.times_in(runners, runner.heat)
    slower = F64(times.count(time => time > own))
    no_faster = F64(times.count(time => time >= own))
    counted = match rule {
      :below => slower
      :at_or_below => no_faster
      :midpoint => (slower + no_faster) / 2.0
    }

    expect found[index] == 100.0 * counted / F64(times.size)
  }
}

test "the first is at exactly 100, even where the arithmetic rounds" {
  behind = each((1 << 49) - 2, (1 << 49) - 4)
  first = Standing { ahead: 0, distinct_ahead: 0, tied_earlier: 0, tied_later: 0, behind }
  expect first.percentile(:at_or_below) == 100.0
}
