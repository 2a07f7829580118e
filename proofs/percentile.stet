// Why rounding doesn't disturb the order of percentiles.

part of ranking

pub spec fn percentiles_agree(a: Standing, b: Standing, rule: PercentileRule) -> Bool {
  // No list has more items than this. In a far larger group, neighbors would round to one float.
  if a.ahead + a.tied_earlier + 1 + a.tied_later + a.behind <= 1 << 48 {
    (if is_ahead_of(a, b) { a.percentile(rule) > b.percentile(rule) })
      and if share_a_place(a, b) { a.percentile(rule) == b.percentile(rule) }
  }
}

pub proof fn percentiles_follow_places(a: Standing, b: Standing, rule: PercentileRule) {
  claim percentiles_agree(a, b, rule)

  size = a.group_size()
  if size <= 1 << 48 and is_ahead_of(a, b) {
    match rule {
      :below => more_is_higher(2 * b.behind, 2 * a.behind, size)
      :at_or_below =>
        more_is_higher(2 * (b.behind + b.tie_size()), 2 * (a.behind + a.tie_size()), size)
      :midpoint => more_is_higher(2 * b.behind + b.tie_size(), 2 * a.behind + a.tie_size(), size)
    }
  }
}

proof fn more_is_higher(fewer: Size, more: Size, size: Size) {
  require fewer < more <= 2 * size, size <= 1 << 48
  claim 50.0 * F64(fewer) / F64(size) < 50.0 * F64(more) / F64(size)
}
