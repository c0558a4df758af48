#!/bin/sh
# Tries the built program, $PROGRAM, on real files. It runs in an empty folder.
set -eu

"$PROGRAM" plan init --battery 100 --memory 50
"$PROGRAM" plan insert 150 drive energy=90 > /dev/null
"$PROGRAM" plan insert 130 drill energy=40 > out
"$PROGRAM" plan state 150 >> out
diff - out <<END
saved amendment 2
replayed: 1 of 1 snapshot
changed: ticks 130 to 239
now impossible: 150 drive (not enough charge)
charge=80 stored=0 arm=stowed
END
