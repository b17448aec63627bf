#!/bin/sh
# Proves and releases new programs that add the package, with an empty cache, as a new user would.
set -e
package=$PWD
work=$(mktemp -d)
trap 'rm -rf "$work"' EXIT
export STET_CACHE="$work/cache"

# The whole program is on standard input.
release() (
  echo "$1"
  cat > "$work/main.stet"
  cd "$work"
  stet new "$1" tool empty > /dev/null
  cd "$1"
  stet add "$package" school/counted > /dev/null
  mv ../main.stet src/main.stet
  stet prove
  stet release
  out/main
)

examples=$(grep -c '^```stet' README.md)
for example in $(seq "$examples"); do
  awk -v wanted="$example" '
    /^```/ { inside = /^```stet/ && ++seen == wanted; next }
    inside
  ' README.md | release "example$example"
done

# This one calls all of the package. An importer doesn't get proofs/, so a proof that only just
# passes here can fail there. The cure is a step in that proof.
release everything <<'END'
import school/counted { Result, Rules }

pub fn describe(results: [Result], rules: Rules) -> Text {
  report = counted.select(results, rules) catch problem { return "{problem}" }
  var text = "{report.total}"
  for at, status in report.statuses {
    if status is :replaces(miss) {
      text.add(" {results[at].scaled_score(results[miss])}")
    } else if status.counts() {
      text.add(" {results[at].earned()}")
    }
  }

  text
}

fn main() { Console.print(describe([], Rules { goal: :sum, categories: [] })) }
END
