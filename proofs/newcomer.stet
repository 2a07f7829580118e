// Why a binary search of the ties finds a newcomer's place.

part of ranking

// Entries that equal each other do the same against the newcomer. Whatever is ahead of an entry
// that the newcomer doesn't beat is better than the newcomer.
spec fn follows_the_order<Entry: Exact>(
  entries: [Entry],
  order: [Int],
  newcomer: Entry,
  compare: fn(Entry, Entry) -> Comparison,
) -> Bool {
  every late in 0..order.size {
    versus(entries, order[late], newcomer, compare) != :incomparable and every early in 0..late {
      if between(entries, order[early], order[late], compare) == :tied {
        versus(entries, order[early], newcomer, compare)
          == versus(entries, order[late], newcomer, compare)
      } else {
        versus(entries, order[early], newcomer, compare) == :better
          or versus(entries, order[late], newcomer, compare) == :worse
      }
    }
  }
}

proof fn newcomer_follows_the_order<Entry: Exact>(
  entries: [Entry],
  lineup: Lineup,
  newcomer: Entry,
  compare: fn(Entry, Entry) -> Comparison,
) {
  require is_in_order(entries, lineup.order, compare),
    fits_in(entries, newcomer, compare),
    compare(newcomer, newcomer) != :incomparable
  claim compare(newcomer, newcomer) == :tied
  claim follows_the_order(entries, lineup.order, newcomer, compare)

  all = entries + [newcomer]
  prove identical(all[entries.size], newcomer)
  prove every at in 0..entries.size { identical(all[at], entries[at]) }
}

// It's enough to compare the newcomer with the first entries of the two nearest ties.
proof fn newcomer_divides<Entry: Exact>(
  entries: [Entry],
  lineup: Lineup,
  newcomer: Entry,
  tie: Int,
  end: Int,
  compare: fn(Entry, Entry) -> Comparison,
) {
  spec order = lineup.order
  spec bounds = lineup.bounds

  require lineup.is_sound(entries, compare),
    follows_the_order(entries, order, newcomer, compare),
    0 <= tie < bounds.size
  require tie == 0 or versus(entries, order[bounds[tie - 1]], newcomer, compare) == :better
  require if tie == bounds.size - 1 {
    end == order.size
  } else {
    outcome = versus(entries, order[bounds[tie]], newcomer, compare)
    (outcome == :tied and end == bounds[tie + 1]) or (outcome == :worse and end == bounds[tie])
  }

  claim divides(entries, order, newcomer, bounds[tie], end, compare)

  start = bounds[tie]
  prove if tie > 0 { is_tie(entries, order, bounds[tie - 1], start, compare) }
  prove if tie < bounds.size - 1 { is_tie(entries, order, start, bounds[tie + 1], compare) }
  prove if tie > 0 {
    versus(entries, order[start - 1], newcomer, compare) == :better
  }

  prove every at in 0..start { versus(entries, order[at], newcomer, compare) == :better }
  prove every at in start..end { versus(entries, order[at], newcomer, compare) == :tied }
  prove if start < end < order.size { versus(entries, order[end - 1], newcomer, compare) == :tied }
  prove if end < order.size { versus(entries, order[end], newcomer, compare) == :worse }
  prove every at in end..order.size { versus(entries, order[at], newcomer, compare) == :worse }
}
