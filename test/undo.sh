#!/bin/sh
# Undoes small and large amendments in plans of a million activities.
set -eu

# The activities are 25 ticks apart, and then all at one tick.
for spacing in 25 0; do
  awk -v spacing="$spacing" 'BEGIN {
    for (i = 0; i < 1000000; i++) print "insert", 1 + i * spacing, "heat" i, "energy=20"
  }' > edits
  rm -rf plan
  "$PROGRAM" plan init
  "$PROGRAM" plan amend edits > /dev/null
  "$PROGRAM" plan list > before

  printf 'withdraw 1 heat0\ninsert 1 heat0 record=1\n' | "$PROGRAM" plan amend - > /dev/null
  timeout 60 "$PROGRAM" plan undo 1 > out 2>&1 || [ $? = 1 ]
  echo "replan: 1 heat0 has changed since amendment 1" | diff - out

  # Once that change is undone, the whole plan can be taken back, and then put back.
  for number in 2 1; do timeout 60 "$PROGRAM" plan undo "$number" > /dev/null; done
  "$PROGRAM" plan list > out
  [ ! -s out ]
  timeout 60 "$PROGRAM" plan undo 4 > /dev/null
  "$PROGRAM" plan list | cmp - before
done

# All but one of them is already back.
sed '1d; s/^insert/withdraw/; s/ energy=20//' edits | "$PROGRAM" plan amend - > /dev/null
timeout 60 "$PROGRAM" plan undo 1 > out
[ "$(grep -c '^already back: ' out)" = 999999 ]
