#!/bin/sh
# Interferes with an edit of a million activities, just as it makes the log grow.
set -eu

"$PROGRAM" large init
awk 'BEGIN { for (i = 1; i <= 1000000; i++) print "insert", i * 25, "heat energy=20" }' |
  "$PROGRAM" large amend - > /dev/null
"$PROGRAM" small init --battery 77
"$PROGRAM" small insert 5 keep > /dev/null
size="$(wc -c < large/amendments)"

# Starts an edit of the plan $1, and returns once its log has grown.
start_edit() {
  sync "$1/amendments"  # Otherwise the edit spends most of its time syncing the copy.
  "$PROGRAM" "$1" insert 7 x energy=1 > out 2> errors &
  edit=$!
  while [ "$(stat -c %s "$1/amendments")" = "$size" ] && [ ! -s errors ]; do :; done
}

# Expects the edit to be saved in the plan $1, and the plan $2 to be untouched.
expect_one_plan() {
  wait "$edit"
  [ "$("$PROGRAM" "$1" list --to 8)" = "7 x energy=1" ]
  diff -r small "$2"
  rm -rf "$1" "$2"
}

cp -R large a
cp -R small b
ln -s a current
start_edit current
ln -sfn b current
expect_one_plan a b

cp -R large a
cp -R small b
start_edit a
mv a old
mv b a
expect_one_plan old a

# The edit says that it's saved only if it ended before the restore began.
cp -R large a
start_edit a
cp small/* a/
status=0
wait "$edit" || status=$?
if [ "$status" = 0 ]; then
  diff -r small a
else
  [ "$status" = 3 ]
  [ ! -s out ]
  grep -q "restore again" errors
fi
