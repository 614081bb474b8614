#!/bin/sh
# Runs README.md's programs as they're shown, in a project of their own, and checks what they print.
set -eu
package=$PWD
project=$(mktemp -d)
trap 'rm -rf "$project"' EXIT

# Prints one of README.md's blocks, given its language and its number among those.
block() {
  awk -v fence="\`\`\`$1" -v wanted="$2" '
    /^```/ { is_wanted = $0 == fence && ++seen == wanted; next }
    is_wanted' "$package/README.md"
}

cd "$project"
cp "$package/package.stet" .
stet add "$package" local/twentyq

block stet 1 > factorial.stet
stet run factorial.stet > printed
echo 'The fault is in factorial(7) = 5000' | diff - printed

block stet 2 > squares.stet
stet run squares.stet > printed
block text 1 | diff - printed

cp notebook.json first.json
stet run squares.stet > printed
block text 1 | tail -n 2 | diff - printed
diff first.json notebook.json
