// Tries every pair of a group. If the comparison has any one order, sorting finds it, so it's
// enough to ask whether each pair agrees with the lineup, and no triples are needed.

part of ranking

// Whether a group of this many rankable entries has every pair tried when it's ranked.
fn is_small_group(size: Int) -> Bool { size <= 64 }

// `line_up` has already tried each entry with itself.
fn Lineup.check_every_pair<Entry>(self, entries: [Entry], compare: fn(Entry, Entry) -> Comparison)
    fails InconsistentComparison {
  spec has_one_order = have_one_order(entries, @order, compare) and @is_sound(entries, compare)

  proved require @is_in_range(entries.size)

  claim if has_one_order { succeeds }
  claim if succeeds { @agrees_up_to(@order.size, entries, compare) }
  claim if succeeds and tie_with_themselves(entries, @order, compare) {
    have_one_order(entries, @order, compare)
  }

  claim if fails InconsistentComparison { first, second } {
    @order.has(first) and @order.has(second)
  }

  for tie in 0..@bounds.size - 1 {
    start = @bounds[tie]
    for at in start..@bounds[tie + 1] {
      invariant @agrees_up_to(at, entries, compare)

      proof if has_one_order { entry_holds_its_place(entries, self, tie, at, compare) }
      check_place(entries, @order[..at], entries[@order[at]], @order[at], start, at, compare)
    }
  }
}

// Checks, both ways round, that the entry is worse than those in order[..start], equals those up to
// `end`, and beats the rest. A failure calls it by `index`.
fn check_place<Entry>(
  entries: [Entry],
  order: [Int],
  entry: Entry,
  index: Size,
  start: Int,
  end: Int,
  compare: fn(Entry, Entry) -> Comparison,
) fails InconsistentComparison {
  proved require are_indexes(order, entries.size)

  claim if 0 <= start <= end <= order.size {
    succeeds == holds_place(entries, order, entry, start, end, compare)
  }

  claim if fails InconsistentComparison { first, second } { order.has(first) and second == index }

  for at, other in order {
    expected: (Comparison, Comparison) = if at < start {
      (:better, :worse)
    } else if at < end {
      (:tied, :tied)
    } else {
      (:worse, :better)
    }

    if (compare(entries[other], entry), compare(entry, entries[other])) != expected {
      fail InconsistentComparison { first: other, second: index }
    }
  }
}
