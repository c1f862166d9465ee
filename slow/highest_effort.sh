#!/bin/sh
# Runs two searches to their limit at --effort 100, which takes about three minutes. From the
# project's top: stet build && PROGRAM=tmp/main slow/highest_effort.sh
set -eu

expect_same() {
  [ "$1" = "$2" ] || { printf 'expected: %s\nbut got: %s\n' "$2" "$1"; exit 1; }
}

layout=$("$PROGRAM" 105 52x5 52x6 --effort 100)
expect_same "$(echo "$layout" | sed '/^$/,$d')" \
  "Balanced: 104 samples and 1 dummy in a rotor of 105 holes.
The search without dummies stopped at its limit."

code=0
refusal=$("$PROGRAM" 385 372x5 -b 1,2,3 --effort 100 2>&1) || code=$?
expect_same "$code" 1
expect_same "$refusal" "rotor: found no balanced layout, even with dummies. \
The search without dummies stopped at its limit. \
Try fewer samples, or even out their masses, or give --empty-tube and --full-tube."
