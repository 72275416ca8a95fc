#!/bin/sh
# Checks that the released header agrees with README.md on what's proved. A release runs every proof
# and test again, so this isn't in test/. Run it in the package's folder.
set -eu

stet release playout.stet --lib c -o dist/release
header=dist/release/playout.h

if grep -A3 'and not proved' "$header"; then
  echo "The header lists a claim as not proved."
  exit 1
fi

# A call that's added later mustn't be free to move a fixed start.
awk '
  /^\/\/ - `.*old @schedule\.(order|booked)/ { has_claim = 1 }
  /\(playout_Channel \*self.*\);$/ {
    calls++
    if (!has_claim) { print "This claims nothing about the running order: " $0; is_bad = 1 }
  }
  !/^\/\// { has_claim = 0 }
  END { exit is_bad || calls == 0 }
' "$header"
