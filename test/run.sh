#!/bin/sh
# Tries the built program, $PROGRAM, on real files. It runs in an empty folder.
set -eu

"$PROGRAM" plan init --battery 100 --memory 50
"$PROGRAM" plan insert 150 drive energy=90 > /dev/null
"$PROGRAM" plan insert 130 drill energy=40 > out
"$PROGRAM" plan state 150 >> out
diff - out <<END
saved amendment 2
replayed: 1 of 1 snapshot
changed: ticks 130 to 239
now impossible: 150 drive (not enough charge)
charge=80 stored=0 arm=stowed
END

# Real processes take turns, so none of their edits is lost.
for i in 1 2 3 4 5 6 7 8; do
  "$PROGRAM" plan insert "$((i * 50))" image record=1 > /dev/null &
done
wait
"$PROGRAM" plan verify > out
"$PROGRAM" plan state 400 >> out
diff - out <<END
ok: amendments=10 activities=10 snapshots=4
charge=100 stored=8 arm=stowed
END

# An amendment that an edit removes can be had again, as README.md shows.
cp plan/snapshots earlier
"$PROGRAM" plan insert 500 photo record=5 > /dev/null
"$PROGRAM" plan history > history
cp earlier plan/snapshots
"$PROGRAM" plan insert 600 nap > /dev/null 2> notice
start="$(sed -n 's|.* from byte \([0-9]*\) on, in plan/left-out-1$|\1|p' notice)"
mkdir old
head -c "$start" plan/amendments | cat - plan/left-out-1 > old/amendments
"$PROGRAM" old recover --battery 100 --memory 50 --recharge 1 --charge 100 --interval 100 > /dev/null
"$PROGRAM" old history | diff history -
