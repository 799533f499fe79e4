#!/bin/sh
# The README's first example prints just what the README shows.
set -e
readme=$(dirname "$0")/../README.md
first_block() { awk -v fence="\`\`\`$1" 'on && /^```/ { exit } on; $0 == fence { on = 1 }' "$readme"; }

mkdir tmp
ln -s "$PROGRAM" tmp/main
first_block sh | grep -vx 'stet build' | sh -e > report
grep -q '^Run of' report
first_block text | diff - report
