// Runners for the tests that generate their entries. Guests aren't eligible for prizes.

import random
import ranking { Comparison, lower_wins }

// There are few heats and times, so that generated runners often meet and tie.
pub type Heat = Int where 0 <= it <= 2
pub type Seconds = Int where 0 <= it <= 5
pub data Runner { heat: Heat, seconds: Seconds?, is_guest: Bool }

pub fn faster(a: Runner, b: Runner) -> Comparison {
  if a.heat != b.heat { panic("entries of two groups were compared") }
  lower_wins(a.seconds, b.seconds)
}

// Makes a field that's longer than a generated list, since short lists are sorted another way.
pub fn crowd(seed: u64, size: Size) -> List<Runner> {
  var rng = random.new(seed)
  List.filled_by(size, _ => Runner {
    heat: rng.below(3),
    seconds: Seconds.of(rng.below(7)),
    is_guest: rng.below(4) == 0,
  })
}
