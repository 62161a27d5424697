#!/bin/sh
# Checks that the released C header agrees with README.md on what's proved. It runs in the
# package's folder.
set -eu

stet release racktables.stet --lib c -o tmp/release
header=tmp/release/racktables.h

if grep -A 5 'not proved' "$header"; then
  echo "The header calls a claim unproved." >&2
  exit 1
fi

# Each call that can change a walk has to list this claim, including a call that's added later.
awk '
  /^$/ { is_claimed = 0 }
  /^\/\/ - `@continues\(old self\)`/ { is_claimed = 1 }
  /^static inline .*(\(|, )racktables_Walk \*.*;$/ && !/racktables_drop_/ {
    count++
    if (!is_claimed) { print "This lacks `claim @continues(old self)`: " $0; has_failed = 1 }
  }
  END {
    if (count < 2) { print "The calls that change a walk were not found."; has_failed = 1 }
    exit has_failed
  }
' "$header" >&2
