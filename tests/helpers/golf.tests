// Golfers for the tests of prizes. Lower scores win, and only professionals are eligible.

import ranking { Comparison, OddUnitRule, lower_wins }

pub data Golfer { score: Int?, class: Text, is_pro: Bool }

pub fn pro(score: Int?, class: Str = "open") -> Golfer { Golfer { score, class, is_pro: true } }

pub fn amateur(score: Int?, class: Str = "open") -> Golfer {
  Golfer { score, class, is_pro: false }
}

pub fn pros(scores: [Int?]) -> List<Golfer> { scores.map(score => pro(score)) }

pub fn lower(a: Golfer, b: Golfer) -> Comparison { lower_wins(a.score, b.score) }

// The rules that pay out single units.
pub const unit_rules: List<OddUnitRule> = [:equal, :spread, :coin(1)]

pub const rules: List<OddUnitRule> = unit_rules + [:coin(10)]

// Returns the amounts, and what each group leaves unpaid.
pub fn share_out(
  golfers: [Golfer],
  list: [Int],
  odd_units: OddUnitRule,
) -> (List<Int?>, List<Int>) {
  payout = ranking.prizes(golfers, lower, _ => list, odd_units, is_eligible: it => it.is_pro)
  (payout.amounts, payout.unpaid.map(it => it.amount))
}

pub const club: List<Golfer> = [
  pro(none, "veteran"),
  pro(75, "junior"),
  pro(61, "adult"),
  pro(75, "junior"),
  pro(58, "adult"),
  amateur(60, "guest"),
]

pub fn class_prizes(class: Text) -> List<Int> {
  match class {
    "adult" => [500, 300, 100]
    "junior" => [51]
    "guest" => [40]
    "youth" => [30, 10]
    "veteran" => [10, 20]
    else => panic("there's no such class")
  }
}

// The test that calls this runs once for each rule that pays out single units.
pub fn would_get(
  golfers: [Golfer],
  newcomers: [Golfer],
  lists: fn(Text) -> List<Int>,
) -> List<Int?> {
  rule = each(unit_rules)
  ranking.newcomer_prizes(golfers, newcomers, lower, lists, rule, it => it.class, it => it.is_pro)
}
