// Ranks, percentiles and tiers for entries that may tie.

pub module

part parts/comparison, parts/standing
