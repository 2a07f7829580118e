# ranking
Ranks, percentiles and tiers for entries that may tie.
