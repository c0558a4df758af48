#!/bin/sh
# Searches plans of a million activities, in ways that would take minutes with a replay of each start.
set -eu

# Runs fit with the sequence on standard input, and compares all that it prints with $1.
fit() {
  expected="$1"
  shift
  found="$(timeout 60 "$PROGRAM" plan fit - "$@" 2>&1)" || [ $? = 1 ]
  [ "$found" = "$expected" ] || { echo "fit $*: $found"; exit 1; }
}

# After tick 20,000 the plan uses all that the battery gains and sends just what it records, so no
# change is ever made up. The scans are impossible, since the arm is stowed.
awk 'BEGIN {
  for (t = 20000; t < 25020000; t += 100) {
    print "insert", t + 1, "heat energy=100"
    print "insert", t + 20, "image record=25"
    print "insert", t + 30, "scan record=1 send=1 needs-arm=raised"
    print "insert", t + 70, "downlink send=25"
  }
  print "insert 30000000 panorama record=1000"
}' > edits
"$PROGRAM" plan init --battery 100000
"$PROGRAM" plan amend edits > /dev/null

full="30000000 panorama (not enough free memory)"
echo "insert 1 note record=1" |
  fit "replan: the sequence doesn't fit from 1 to 1000000. At 1: $full" --to 1000000

# Each start leaves the battery with another charge, all the way to the far end.
echo "insert 1 note record=1 energy=50000" |
  fit "replan: the sequence doesn't fit from 1 to 10000. At 1: $full" --to 10000

# The same, while a quarter of the plan becomes possible.
echo "insert 1 note record=1 energy=50000 moves-arm=raised" |
  fit "replan: the sequence doesn't fit from 1 to 10000. At 1: $full" --to 10000

# This sequence is as long as the plan, and always clears the memory too late.
printf 'insert 1 note record=1 energy=50000\ninsert 30000001 purge send=1\n' |
  fit "replan: the sequence doesn't fit from 1 to 10000. At 1: $full" --to 10000

printf 'withdraw 30000000 panorama\ninsert 1 panorama record=1000\n' |
  fit "fits at 25019970
saved amendment 2
replayed: 2 of 250,001 snapshots
changed: ticks 25019970 to 29999999" --from 25009971 --to 25019970 --save
