#!/bin/sh
# Follows README.md from an empty folder, and checks that its first example prints what it says.
set -eu

package=$PWD
work=$(mktemp -d)
trap 'rm -rf "$work"' EXIT
mkdir "$work/caller"
cd "$work/caller"

# Prints README.md's first block in this language.
block() {
  awk -v fence='```'"$1" 'inside && /^```/ { exit } inside; $0 == fence { inside = 1 }' \
    "$package/README.md"
}

block sh | sed 's/DIR/"$1"/' | sh -es "$package"
block stet > src/main.stet
stet run > "$work/printed"
block text | diff - "$work/printed"
