#!/bin/sh
# Releases a separate program that adds this package and declares `must not panic`. A caller's
# release proves the package's guards for itself, and can't use `never panics` in proved.stet.
set -eu

package=$PWD
caller=$(mktemp -d)
trap 'rm -rf "$caller"' EXIT
cd "$caller"
stet new . tool empty
stet add "$package" local/ranking

cat > src/main.stet <<'END'
must not panic

import local/ranking { Comparison, lower_wins }

fn lower(a: Int, b: Int) -> Comparison { lower_wins(a, b) }

fn show(amounts: [Int?]) { Console.print("{amounts.filter_map(amount => amount)}") }

fn main() {
  scores: List<Int> = [1, 2, 2]
  show(ranking.prizes(scores, lower, _ => [5, 3], :equal).amounts)
  show(ranking.prizes(scores, lower, _ => [5, 3], :spread).amounts)
  show(ranking.prizes(scores, lower, _ => [5, 3], :coin(2)).amounts)
  show(ranking.newcomer_prizes(scores, [1], lower, _ => [5, 3], :equal))
  show(ranking.newcomer_prizes(scores, [1], lower, _ => [5, 3], :coin(3)))
}
END

stet release
out/main > printed
diff - printed <<'END'
[5, 1, 1]
[5, 2, 1]
[5, 0, 0]
[4]
[3]
END
