// Why a binary search of the ties finds a newcomer's place.

part of ranking

// Entries that equal each other do the same against the newcomer. Whatever is ahead of an entry
// that the newcomer doesn't beat is better than the newcomer.
spec fn follows_the_order<Entry: Exact>(
  entries: [Entry],
  order: [Int],
  newcomer: Entry,
  compare: fn(Entry, Entry) -> Comparison,
) -> Bool {
  every late in 0..order.size {
    versus(entries, order[late], newcomer, compare) != :incomparable and every early in 0..late {
      if between(entries, order[early], order[late], compare) == :tied {
        versus(entries, order[early], newcomer, compare)
          == versus(entries, order[late], newcomer, compare)
      } else {
        versus(entries, order[early], newcomer, compare) == :better
          or versus(entries, order[late], newcomer, compare) == :worse
      }
    }
  }
}

// It's enough to compare the newcomer with the first entries of the two nearest ties.
proof fn newcomer_divides<Entry: Exact>(
  entries: [Entry],
  lineup: Lineup,
  newcomer: Entry,
  tie: Int,
  end: Int,
  compare: fn(Entry, Entry) -> Comparison,
) {
  spec order = lineup.order
  spec bounds = lineup.bounds

  require lineup.is_sound(entries, compare),
    follows_the_order(entries, order, newcomer, compare),
    0 <= tie < bounds.size
  require tie == 0 or versus(entries, order[bounds[tie - 1]], newcomer, compare) == :better
  require if tie == bounds.size - 1 {
    end == order.size
  } else {
    outcome = versus(entries, order[bounds[tie]], newcomer, compare)
    (outcome == :tied and end == bounds[tie + 1]) or (outcome == :worse and end == bounds[tie])
  }

  claim divides(entries, order, newcomer, bounds[tie], end, compare)

  start = bounds[tie]
  prove if tie < bounds.size - 1 { is_tie(entries, order, start, bounds[tie + 1], compare) }
}
