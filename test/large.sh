#!/bin/sh
# Edits a plan of a million activities in its past, and kills the program as it does so.
set -eu

# Each interval of 100 ticks has four activities, which leave 30 units of charge to spare.
awk 'BEGIN {
  for (t = 0; t < 25000000; t += 100) {
    print "insert", t + 10, "unstow energy=5 moves-arm=placed"
    print "insert", t + 20, "drill energy=40 record=25 needs-arm=placed"
    print "insert", t + 30, "stow energy=5 moves-arm=stowed"
    print "insert", t + 70, "downlink energy=20 send=40"
  }
}' > edits

"$PROGRAM" plan init
cp plan/snapshots empty
"$PROGRAM" plan amend edits > /dev/null

# The battery is back where it would have been within ten intervals.
"$PROGRAM" plan insert 5005 climb energy=300 > out
"$PROGRAM" plan state 12000020 >> out
diff - out <<END
saved amendment 2
replayed: 11 of 250,000 snapshots
changed: ticks 5005 to 6004
charge=960 stored=25 arm=placed
END

# This amendment changes every snapshot. Wherever the kill lands, the plan has all of it or none.
awk 'BEGIN { for (t = 99; t < 25000000; t += 100) print "insert", t, "ping record=1" }' > pings
for delay in 0.05 0.4 0.6 0.7 0.8 0.9 1.1; do
  rm -rf killed
  cp -R plan killed
  timeout -s KILL "$delay" "$PROGRAM" killed amend pings > /dev/null || [ $? = 137 ]
  found="$("$PROGRAM" killed verify), $("$PROGRAM" killed state 25000000)"
  added=$(($(wc -c < killed/amendments) - $(wc -c < plan/amendments)))
  left_out=""
  [ "$added" = 0 ] || left_out="$(printf '\nleft out: bytes=%s' "$added")"
  case "$found" in
    "ok: amendments=2 activities=1000001 snapshots=250000$left_out, charge=1000 stored=0 arm=stowed") ;;
    "ok: amendments=3 activities=1250001 snapshots=250000, charge=1000 stored=1 arm=stowed") ;;
    *) echo "after a kill at $delay s: $found"; exit 1 ;;
  esac
done

# Wherever a kill lands in recover, the snapshots are the old ones or the latest.
mv plan/snapshots latest
for delay in 0.5 1.0 1.3 1.6; do
  cp empty plan/snapshots
  timeout -s KILL "$delay" "$PROGRAM" plan recover > /dev/null || [ $? = 137 ]
  cmp -s plan/snapshots empty || cmp plan/snapshots latest
done

rm plan/snapshots
"$PROGRAM" plan recover --battery 1000 --memory 1000 --recharge 1 --charge 1000 --interval 100 > out
echo "recovered: amendments=2 activities=1000001 snapshots=250000" | diff - out
cmp plan/snapshots latest

# An edit keeps an amendment of a million activities that the snapshots don't describe.
"$PROGRAM" behind init
"$PROGRAM" behind amend edits > /dev/null
cp behind/amendments log
cp empty behind/snapshots
"$PROGRAM" behind insert 5 nap > /dev/null 2>&1
cmp log behind/left-out-1
