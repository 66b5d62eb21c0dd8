#!/bin/sh
# Runs README.md's example in a project of its own, and checks that it prints what's shown.
set -eu
package=$(pwd)
project=$(mktemp -d)
trap 'rm -rf "$project"' EXIT

block() { sed -n "/^\`\`\`$1\$/,/^\`\`\`\$/p" "$package/README.md" | sed '1d;$d'; }

cd "$project"
stet new example tool empty
cd example
stet add "$package" local/spinup
block stet > src/main.stet
stet run src/main.stet > printed.txt
block text | diff - printed.txt
