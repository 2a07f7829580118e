// Ranks, percentiles and tiers for entries that may tie.
//
// Each function returns a list with one answer for each entry, at that entry's index. The answer
// for an unrankable entry is none, and that entry isn't counted in any other's.

pub module

part parts/comparison, parts/lineup, parts/standing

// Returns each entry's rank.
pub fn ranks<Entry>(
  entries: [Entry],
  compare: fn(Entry, Entry) -> Comparison,
  convention: Convention,
) -> List<Rank?> fails InconsistentComparison {
  standings(entries, compare).map(standing => standing?.rank(convention))
}

// Returns where each entry stands. To show several numbers for each, call this once and ask each
// Standing for them.
pub fn standings<Entry>(
  entries: [Entry],
  compare: fn(Entry, Entry) -> Comparison,
) -> List<Standing?> fails InconsistentComparison {
  var found = List<Standing?>.filled(entries.size, none)
  line_up(entries, rankable_indexes(entries, compare), compare).write_standings(edit found)
  found
}

fn rankable_indexes<Entry>(
  entries: [Entry],
  compare: fn(Entry, Entry) -> Comparison,
) -> List<Size> {
  var indexes = List<Size>()
  for index, entry in entries {
    if is_rankable(entry, compare) { indexes.push(index) }
  }

  indexes
}
