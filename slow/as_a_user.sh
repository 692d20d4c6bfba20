#!/bin/sh
# Adds the package to a new program, and releases and runs README's examples there. A release
# checks a package's generic code again, so it can refuse what passes in this project.
set -eu

package=$PWD
work=$(mktemp -d)
trap 'rm -rf "$work"' EXIT

stet new "$work/user" tool empty
cd "$work/user"
rm -f src/main.tests
stet add "$package" local/bidpool

# Takes an example's position in README, and what it should print.
run_example() {
  awk -v wanted="$1" '/^```/ { inside = $0 == "```stet" && ++seen == wanted; next } inside' \
    "$package/README.md" > src/main.stet
  stet release
  test "$(out/main | tr '\n' ' ')" = "$2"
}

run_example 1 "cover report flyer "
run_example 2 "cover flyer "
run_example 3 "note poster "

# Only this part takes minutes, so test/releases.sh runs the rest.
if [ "${1:-}" != --no-proofs ]; then stet prove deps; fi
