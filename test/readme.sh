#!/bin/sh
# Runs each program in README.md as a new user would, and expects the output that's shown after it.
set -eu

package=$PWD
caller=$(mktemp -d)
trap 'rm -rf "$caller"' EXIT
cd "$caller"
stet new . tool empty
stet add "$package" local/ranking

# Prints README.md's block number $2 of the language $1.
block() {
  awk -v fence="\`\`\`$1" -v wanted="$2" '
    $0 == "```" { is_inside = 0 }
    is_inside { print }
    $0 == fence { is_inside = ++count == wanted }
  ' "$package/README.md"
}

programs=$(grep -c '^```stet$' "$package/README.md")
for number in $(seq "$programs"); do
  block stet "$number" > src/main.stet
  stet run > printed
  block text "$number" | diff - printed
done
