// Puts one group in order and finds its ties. Only indexes move, and never the entries.

part of ranking

type Lineup {
  // The indexes of the group's entries, best first. Equal ones keep the order that they had.
  order: List<Size>,
  // Tie number t is order[bounds[t]..bounds[t + 1]]. An entry that equals no other is a tie of one.
  bounds: List<Size>,
}

fn line_up<Entry>(
  entries: [Entry],
  members: [Size],
  compare: fn(Entry, Entry) -> Comparison,
) -> Lineup fails InconsistentComparison {
  var order = copy members
  order.sort_with((i, j) => compare(entries[i], entries[j]) == :better)
  bounds = find_ties(entries, order, compare)
  Lineup { order, bounds }
}

// Returns the position in `order` where each tie starts, and then the size of `order`.
fn find_ties<Entry>(
  entries: [Entry],
  order: [Size],
  compare: fn(Entry, Entry) -> Comparison,
) -> List<Size> fails InconsistentComparison {
  var bounds: List<Size> = [0], start: Size = 0
  for at, index in order {
    // Comparing with the tie's first entry stops a chain of near misses from passing as one tie.
    if compare(entries[order[start]], entries[index]) == :tied { continue }
    if at == 0 { fail InconsistentComparison { first: index, second: index } }

    previous = order[at - 1]
    if compare(entries[previous], entries[index]) != :better {
      fail InconsistentComparison { first: previous, second: index }
    }

    bounds.push(at)
    start = at
  }

  if not order.is_empty() { bounds.push(order.size) }
  bounds
}

// Writes each member's standing at its entry's index.
fn Lineup.write_standings(self, edit standings: [Standing?]) {
  for tie in 0..@bounds.size - 1 {
    start = @bounds[tie]
    end = @bounds[tie + 1]
    for at in start..end {
      standings[@order[at]] = Standing {
        ahead: start,
        distinct_ahead: tie,
        tied_earlier: at - start,
        tied_later: end - at - 1,
        behind: @order.size - end,
      }
    }
  }
}

// Returns where a rankable newcomer would stand if it were passed after all the entries. A failure
// calls it by `index`.
fn Lineup.standing_of_newcomer<Entry>(
  self,
  entries: [Entry],
  newcomer: Entry,
  index: Size,
  compare: fn(Entry, Entry) -> Comparison,
) -> Standing fails InconsistentComparison {
  if compare(newcomer, newcomer) != :tied {
    fail InconsistentComparison { first: index, second: index }
  }

  starts = @bounds[..@bounds.size - 1]
  tie = starts.partition_point(start => compare(entries[@order[start]], newcomer) == :better)
  start = @bounds[tie]
  var end = start
  if tie < starts.size {
    match compare(entries[@order[start]], newcomer) {
      :tied => end = @bounds[tie + 1]
      :worse => {}
      :better | :incomparable => fail InconsistentComparison { first: @order[start], second: index }
    }
  }

  Standing {
    ahead: start,
    distinct_ahead: tie,
    tied_earlier: end - start,
    tied_later: 0,
    behind: @order.size - end,
  }
}
