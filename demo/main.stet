// Prints the results page of a fun run, in the order of the start list.
import ranking { lower_wins }
import unicode

data Runner { name: Text, class: Text, seconds: Int?, is_guest: Bool = false }

fn faster(a: Runner, b: Runner) -> ranking.Comparison { lower_wins(a.seconds, b.seconds) }

const runners: List<Runner> = [
  Runner { name: "Ada", class: "adult", seconds: 1260 },
  Runner { name: "Ben", class: "junior", seconds: 1410 },
  Runner { name: "Cleo", class: "adult", seconds: 1185, is_guest: true },
  Runner { name: "Dev", class: "adult", seconds: none },
  Runner { name: "Emi", class: "junior", seconds: 1260 },
  Runner { name: "Femi", class: "adult", seconds: 1530 },
  Runner { name: "Gus", class: "junior", seconds: 1410 },
  Runner { name: "Hana", class: "adult", seconds: 1325 },
  Runner { name: "Ivo", class: "junior", seconds: 1700 },
]

// Each class's prizes, in dollars.
fn class_prizes(class: Text) -> List<Int> {
  if class == "junior" { [30, 15, 10] } else { [100, 60, 40] }
}

fn main() {
  overall = ranking.standings(runners, faster)
  in_class = ranking.ranks(runners, faster, :competition, group: runner => runner.class)
  payout = ranking.prizes(
    runners,
    faster,
    class_prizes,
    :equal,
    group: runner => runner.class,
    is_eligible: runner => not runner.is_guest,
  )

  var rows: List<List<Text>> = [
    [
      "Runner", "Class", "Time", "Place", "Dense", "Fractional", "Percentile", "Quarter",
      "In class", "Prize",
    ],
  ]

  for index, runner in runners {
    (some(seconds), some(standing), some(class_rank), some(prize)) = (
      runner.seconds,
      overall[index],
      in_class[index],
      payout.amounts[index],
    ) else {
      rows.push([runner.name, runner.class, "DNF"])
      continue
    }

    rows.push([
      runner.name,
      runner.class,
      "{seconds / 60}:{(seconds % 60).zero_pad(2)}",
      "{if standing.tie_size() > 1 { "=" } else { "" }}{standing.rank(:competition)}",
      "{standing.rank(:dense)}",
      "{standing.rank(:fractional)}",
      standing.percentile().to_fixed(1),
      "{standing.tier(4, :promote)}",
      "{class_rank}",
      if runner.is_guest { "guest" } else { "${prize}" },
    ])
  }

  Console.print(unicode.format_table(rows, []).trim_end())
  for unpaid in payout.unpaid {
    Console.print("The {unpaid.key} prizes leave ${unpaid.amount} unpaid.")
  }

  you = Runner { name: "You", class: "adult", seconds: 1380 }
  if ranking.newcomer_ranks(runners, [you], faster, :competition) is [some(rank)] {
    Console.print("With 23:00, you would take place {rank}.")
  }
}
