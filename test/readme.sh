#!/bin/sh
# Follows README.md's example in a new program, and compares what it prints and saves.
set -e
package=$PWD
work=$(mktemp -d)
trap 'rm -rf "$work"' EXIT

# Prints the README's nth block of code.
block() {
  awk -v n="$1" '/^```/ { fences++; next } fences == 2 * n - 1' "$package/README.md"
}

cd "$work"
eval "$(block 1 | sed 's|PATH/TO/THIS/FOLDER|"$package"|')"
block 2 > sheets/2027-03-11.csv
block 3 > sheets/2027-03-12.csv
block 4 > src/main.stet
eval "$(block 5)"

stet run > "$work/printed"
block 6 | diff - "$work/printed"

# The saved report also has a byte order mark, and CR LF at the end of each line.
tail -c +4 reports/turnaround-2027-03-12.csv | tr -d '\r' > "$work/saved"
block 7 | diff - "$work/saved"
