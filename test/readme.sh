#!/bin/sh
# Runs the commands in README.md's example, and compares what they print with what it shows.
set -eu
readme=$(dirname "$0")/../README.md

blocks() { sed -n "/^\`\`\`$1\$/,/^\`\`\`\$/p" "$readme" | grep -v '^```'; }

# The program is already built.
mkdir tmp
ln -s "$PROGRAM" tmp/main
blocks sh | grep -vx 'stet build' > commands
sh -e commands > printed
blocks text | diff - printed
grep -q '"booked"' tmp/shop.json
