// How a caller says which of two entries is better.

part of ranking

// How the first of two entries did against the second. An entry that's incomparable with itself is
// unrankable.
pub type Comparison = better | tied | worse | incomparable

// Compares scores such as race times. A missing score or a NaN is incomparable.
pub fn lower_wins<Score: Ordered>(first: Score?, second: Score?) -> Comparison {
  (some(a), some(b)) = (first, second) else return :incomparable
  if a < b { :better } else if b < a { :worse } else if a == b { :tied } else { :incomparable }
}

// Compares scores such as points. A missing score or a NaN is incomparable.
pub fn higher_wins<Score: Ordered>(first: Score?, second: Score?) -> Comparison {
  lower_wins(second, first)
}

// The comparison doesn't put the entries in one order, so any ranks would be arbitrary. These are
// the indexes of the entries at which that showed. Newcomers are numbered on from the last entry.
pub data InconsistentComparison { first: Size, second: Size }

InconsistentComparison is Shown {
  fn text(self) -> Text {
    "the comparison gives no consistent order to entries {@first} and {@second}"
  }
}

fn is_rankable<Entry>(entry: Entry, compare: fn(Entry, Entry) -> Comparison) -> Bool {
  compare(entry, entry) != :incomparable
}
