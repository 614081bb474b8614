#!/bin/sh
# Runs README.md's programs as they're shown, each in a new project that's set up as it says, and
# checks what they print.
set -eu
package=$PWD
folder=$(mktemp -d)
trap 'rm -rf "$folder"' EXIT

# Prints one of README.md's blocks, given its language and its number among those.
block() {
  awk -v fence="\`\`\`$1" -v wanted="$2" '
    /^```/ { is_wanted = $0 == fence && ++seen == wanted; next }
    is_wanted' "$package/README.md"
}

# Makes a project, enters it, and gives it the program with this number.
set_up() {
  mkdir "$folder/$1"
  cd "$folder/$1"
  eval "$(block sh 1 | sed 's|PATH/TO/twentyq|"$package"|')"
  block stet "$1" > src/main.stet
}

set_up 1
stet run > printed
block text 1 | diff - printed

set_up 2
{ sed '/^limits /d; /^  may /d' package.stet; block text 2; } > limited
mv limited package.stet
stet run > printed
block text 3 | diff - printed

cp notebook.json first.json
stet run > printed
block text 3 | tail -n 2 | diff - printed
diff first.json notebook.json

# A type of the user's own compiles with the import that README.md gives for it.
{
  block stet 2 | sed 's/^import json$/import json { Json }/'
  printf '\ntype Value = nothing | number(Int)\n\nValue is Json\n'
} > src/main.stet
stet check
