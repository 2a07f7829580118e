// A slow, plain version of the package, which counts in place of sorting and calls none of its
// code.

import random
import ranking { Comparison, Standing }

// There are few heats and times, so that generated runners often meet and tie.
pub type Heat = Int where 0 <= it <= 2
pub type Seconds = Int where 0 <= it <= 5
pub data Runner { heat: Heat, seconds: Seconds? }

// Returns the times of the runners in a heat who have one.
pub fn times_in(runners: [Runner], heat: Heat) -> List<Seconds> {
  runners.filter(runner => runner.heat == heat).filter_map(runner => runner.seconds)
}

pub fn standing_of(runners: [Runner], index: Size) -> Standing? {
  heat = runners[index].heat
  own = try runners[index].seconds
  faster = times_in(runners, heat).filter(time => time < own)
  Standing {
    ahead: faster.size,
    distinct_ahead: Set.of(faster).size,
    tied_earlier: times_in(runners[..index], heat).count(time => time == own),
    tied_later: times_in(runners[index + 1..], heat).count(time => time == own),
    behind: times_in(runners, heat).count(time => time > own),
  }
}

// Makes a field that's longer than a generated list, since short lists are sorted another way.
pub fn crowd(seed: u64, size: Size) -> List<Runner> {
  var rng = random.new(seed)
  List.filled_by(size, _ => Runner { heat: rng.below(3), seconds: Seconds.of(rng.below(7)) })
}

// Tries to put the entries in one order that agrees with every pair, by taking off the unbeaten
// ones as a tie until none are left.
pub fn can_be_ordered(entries: [Int], compare: fn(Int, Int) -> Comparison) -> Bool {
  var left = copy entries
  while not left.is_empty() {
    best = left.filter(entry => left.all(other => compare(other, entry) != :better))
    left.retain(entry => not best.has(entry))
    is_next_tie = not best.is_empty()
      and best.all(a => best.all(b => compare(a, b) == :tied))
      and best.all(a => left.all(b => compare(a, b) == :better and compare(b, a) == :worse))
    if not is_next_tie { return false }
  }

  true
}
