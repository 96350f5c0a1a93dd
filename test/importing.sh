#!/bin/sh
# Adds the package to a new project, and runs the README's first example there. An import that only
# works inside this folder would pass every other test.
set -e
package=$PWD
project=$(mktemp -d)
trap 'rm -rf "$project"' EXIT
cd "$project"

block() { awk -v fence="\`\`\`$1" 'inside && /^```/ { exit } inside; $0 == fence { inside = 1 }' "$package/README.md"; }

stet new . tool empty > /dev/null
stet add "$package" desk/rseq
block stet > src/main.stet
block text > expected.txt
stet build src/main.stet --dev -o example
./example | diff expected.txt -
