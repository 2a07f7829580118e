// The terms that the claims are written in. They count entries, and know nothing of sorting.

part of ranking

// The comparison puts the rankable entries in one order, which may have ties.
pub spec fn is_consistent<Entry: Exact>(
  entries: [Entry],
  compare: fn(Entry, Entry) -> Comparison,
) -> Bool {
  every a in entries {
    every b in entries {
      if compare(a, a) != :incomparable and compare(b, b) != :incomparable {
        compare(a, b) != :incomparable
          and (compare(a, b) == :better) == (compare(b, a) == :worse)
          and every c in entries {
            if compare(c, c) != :incomparable and compare(a, b) == :better {
              compare(a, c) == :better or compare(c, b) == :better
            }
          }
      }
    }
  }
}

// How the entry at an index does against another entry.
pub spec fn versus<Entry: Exact>(
  entries: [Entry],
  index: Int,
  other: Entry,
  compare: fn(Entry, Entry) -> Comparison,
) -> Comparison {
  if 0 <= index < entries.size { compare(entries[index], other) } else { :incomparable }
}

// How the entries at two indexes compare.
pub spec fn between<Entry: Exact>(
  entries: [Entry],
  first: Int,
  second: Int,
  compare: fn(Entry, Entry) -> Comparison,
) -> Comparison {
  if 0 <= second < entries.size {
    versus(entries, first, entries[second], compare)
  } else {
    :incomparable
  }
}
