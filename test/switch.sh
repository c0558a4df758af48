#!/bin/sh
# Switches a plan's folder for another during an edit, by a link and by renaming.
set -eu
. "$(dirname "$0")/running_edit.sh"

# Expects the edit to be saved in the plan $1, and the plan $2 to be untouched.
expect_one_plan() {
  wait "$edit"
  [ "$("$PROGRAM" "$1" list --to 8)" = "7 x energy=1" ]
  diff -r small "$2"
  rm -rf "$1" "$2"
}

cp -R large a
cp -R small b
ln -s a current
start_edit current
ln -sfn b current
expect_one_plan a b

cp -R large a
cp -R small b
start_edit a
mv a old
mv b a
expect_one_plan old a
