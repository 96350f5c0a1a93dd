#!/bin/sh
# Adds the package to a new project, and runs the README's example there. An import that only works
# inside this folder would pass every other test.
set -e
package=$PWD
project=$(mktemp -d)
trap 'rm -rf "$project"' EXIT
cd "$project"

# Prints the README's first block in a language.
block() { awk -v fence="\`\`\`$1" 'inside && /^```/ { exit } inside; $0 == fence { inside = 1 }' "$package/README.md"; }

stet new . tool empty > /dev/null
stet add "$package" desk/rseq
block stet > src/main.stet
block text > expected.txt
stet run src/main.stet | diff expected.txt -
