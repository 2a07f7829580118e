// The rules in NOTES.md, as claims about the public functions. Users can't import this file.
import ./ranking { Comparison, Standing }

// An entry carries its result against every other, so these stand for all comparisons.
pub data Entry { number: Int, group: Int, results: List<Comparison> }

fn compare(a: Entry, b: Entry) -> Comparison { a.results.get(b.number) else :incomparable }

fn group(entry: Entry) -> Int { entry.group }

pub fn standings(entries: [Entry]) -> List<Standing?> { ranking.standings(entries, compare, group) }
