#!/bin/sh
# Copies a backup over a plan during an edit.
set -eu
. "$(dirname "$0")/running_edit.sh"

# The edit says that it's saved only if it ended before the restore began.
cp -R large a
start_edit a
cp small/* a/
status=0
wait "$edit" || status=$?
if [ "$status" = 0 ]; then
  diff -r small a
else
  [ "$status" = 3 ]
  [ ! -s out ]
  grep -q "restore again" errors
fi
