// A slow, plain version of the package, which counts in place of sorting and calls none of its
// code.

import random
import ranking { Standing }

// There are few heats and times, so that generated runners often meet and tie.
pub type Heat = Int where 0 <= it <= 2
pub type Seconds = Int where 0 <= it <= 5
pub data Runner { heat: Heat, seconds: Seconds? }

// Returns the times of the runners in a heat who have one.
pub fn times_in(runners: [Runner], heat: Heat) -> List<Seconds> {
  runners.filter(runner => runner.heat == heat).filter_map(runner => runner.seconds)
}

pub fn standing_of(runners: [Runner], index: Size) -> Standing? {
  heat = runners[index].heat
  own = try runners[index].seconds
  faster = times_in(runners, heat).filter(time => time < own)
  Standing {
    ahead: faster.size,
    distinct_ahead: Set.of(faster).size,
    tied_earlier: times_in(runners[..index], heat).count(time => time == own),
    tied_later: times_in(runners[index + 1..], heat).count(time => time == own),
    behind: times_in(runners, heat).count(time => time > own),
  }
}

// Makes a field that's longer than a generated list, since short lists are sorted another way.
pub fn crowd(seed: u64, size: Size) -> List<Runner> {
  var rng = random.new(seed)
  List.filled_by(size, _ => Runner { heat: rng.below(3), seconds: Seconds.of(rng.below(7)) })
}
