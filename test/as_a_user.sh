#!/bin/sh
# Adds the package to a new program, and releases and runs README's example there. A release checks
# a package's generic code again, so it can refuse what passes in this project.
set -eu

package=$PWD
work=$(mktemp -d)
trap 'rm -rf "$work"' EXIT

stet new "$work/user" tool empty
cd "$work/user"
rm -f src/main.tests
stet add "$package" local/bidpool
sed -n '/^```stet$/,/^```$/p' "$package/README.md" | grep -v '^```' > src/main.stet
stet release
test "$(out/main | tr '\n' ' ')" = "cover report flyer "
