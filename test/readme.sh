#!/bin/sh
# Follows "Getting started" in README.md from an empty folder, and checks what the example prints.
set -eu

package=$(pwd)
folder=$(mktemp -d)
trap 'rm -rf "$folder"' EXIT

# Prints the README's first block of code in the given language.
block() {
  awk -v fence="\`\`\`$1" 'inside && /^```/ { exit } inside; $0 == fence { inside = 1 }' \
    "$package/README.md"
}

mkdir "$folder/program"
cd "$folder/program"
eval "$(block sh | sed 's/PATH_TO_CAPTIONS/"$package"/')"
block stet > src/main.stet
stet run > "$folder/printed"
block text | diff - "$folder/printed"
