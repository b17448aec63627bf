#!/bin/sh
# Proves and releases new programs that add the package, with an empty cache, as a new user would.
set -e
package=$PWD
work=$(mktemp -d)
trap 'rm -rf "$work"' EXIT
export STET_CACHE="$work/cache"

# The whole program is on standard input.
release() (
  echo "$1"
  cat > "$work/main.stet"
  cd "$work"
  stet new "$1" tool empty > /dev/null
  cd "$1"
  stet add "$package" school/counted > /dev/null
  mv ../main.stet src/main.stet
  stet prove
  stet release
  out/main
)

examples=$(grep -c '^```stet' README.md)
for example in $(seq "$examples"); do
  awk -v wanted="$example" '
    /^```/ { inside = /^```stet/ && ++seen == wanted; next }
    inside
  ' README.md | release "example$example"
done
