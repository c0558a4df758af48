# A helper for the scripts that interfere with an edit of a million activities, just as it makes the
# log grow. It makes two plans for them to copy, `large` and `small`.

"$PROGRAM" large init
awk 'BEGIN { for (i = 1; i <= 1000000; i++) print "insert", i * 25, "heat energy=20" }' |
  "$PROGRAM" large amend - > /dev/null
"$PROGRAM" small init --battery 77
"$PROGRAM" small insert 5 keep > /dev/null
size="$(wc -c < large/amendments)"

# Starts an edit of the plan $1, and returns once its log has grown.
start_edit() {
  sync "$1/amendments"  # Otherwise the edit spends most of its time syncing the copy.
  "$PROGRAM" "$1" insert 7 x energy=1 > out 2> errors &
  edit=$!
  while [ "$(stat -c %s "$1/amendments")" = "$size" ] && [ ! -s errors ]; do :; done
}
