// The rules in NOTES.md, as claims about the public functions. Users can't import this file.
import ./ranking { Comparison, Convention, Rank, Standing, TierCount, TieRule }

// An entry carries its result against every other, so these stand for all comparisons.
pub data Entry { number: Int, group: Int, results: List<Comparison> }

fn compare(a: Entry, b: Entry) -> Comparison { a.results.get(b.number) else :incomparable }

fn group(entry: Entry) -> Int { entry.group }

pub fn ranks(entries: [Entry], convention: Convention) -> List<Rank?> {
  claim if succeeds { ranking.marks_unrankable(result, entries, compare) }
  claim if ranking.is_consistent(entries, compare) {
    succeeds and every i in 0..entries.size {
      every j in 0..entries.size {
        if ranking.are_rivals(entries, i, j, compare, group) {
          result[i] is some(a) and result[j] is some(b) and match compare(entries[i], entries[j]) {
            :better => a < b
            :worse => a > b
            :tied => if convention == :ordinal { (a < b) == (i < j) } else { a == b }
            :incomparable => false
          }
        }
      }
    }
  }

  ranking.ranks(entries, compare, convention, group)
}

pub fn tiers(entries: [Entry], count: TierCount, ties: TieRule) -> List<Int?> {
  claim if succeeds { ranking.marks_unrankable(result, entries, compare) }
  claim if ranking.is_consistent(entries, compare) {
    succeeds and every i in 0..entries.size {
      every j in 0..entries.size {
        if ranking.are_rivals(entries, i, j, compare, group) {
          result[i] is some(a)
            and result[j] is some(b)
            and 1 <= a <= count
            and match compare(entries[i], entries[j]) {
              :better => a <= b
              :worse => a >= b
              :tied => ties == :split or a == b
              :incomparable => false
            }
        }
      }
    }
  }

  prove every a: Standing {
    every b: Standing {
      (if ranking.is_ahead_of(a, b) { a.tier(count, ties) <= b.tier(count, ties) })
        and if ranking.share_a_place(a, b) and ties != :split {
          a.tier(count, ties) == b.tier(count, ties)
        }
    }
  } by {
    ranking.tiers_follow_places(a, b, count, ties)
  }

  ranking.tiers(entries, compare, count, ties, group)
}
