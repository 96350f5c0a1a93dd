#!/bin/sh
# Adds the package to a new project, and runs the README's examples that show their output there. An
# import that only works inside this folder would pass every other test.
set -e
package=$PWD
project=$(mktemp -d)
trap 'rm -rf "$project"' EXIT
cd "$project"

# Prints the README's nth block in a language.
block() { awk -v fence="\`\`\`$1" -v n="$2" 'inside && /^```/ { exit } inside; $0 == fence && --n == 0 { inside = 1 }' "$package/README.md"; }

check() {
  block stet "$1" > src/main.stet
  block text "$2" > expected.txt
  stet build src/main.stet --dev -o example
  ./example | diff expected.txt -
}

stet new . tool empty > /dev/null
stet add "$package" desk/rseq
check 1 1
check 3 2
