# Reviews

## 2027-01-08, of a798472

Two bugs were seen. No state, report, start or undo was wrong.

### Tried
- About 4,000 random sessions of 60 commands (`amend`, `undo`, `fit`, and `recover` from any older
  `snapshots` or none), against a separate tick-by-tick model. They had many ties, ticks and amounts
  near 10^18, and intervals from 1 to 10^18. The reports, refusals, states, lists and histories matched.
- Both files cut short at every byte, and a bit flipped in every byte. A write that fails partway.
- Six callers editing, undoing, fitting, verifying and recovering at once, with about 300 real kills.
- Odd numbers, names, line endings and folder names, a plan inside a plan, `history` piped into
  `amend`, links, and a folder, link or log that's replaced during an edit.
- `undo` and `fit` on several plans of a million activities.

### Bug 1: switching a plan's folder during an edit loses that edit, and breaks the other plan
```sh
replan a init
awk 'BEGIN { for (i = 1; i <= 1000000; i++) print "insert", i * 25, "heat energy=20" }' | replan a amend -
replan b init --battery 77
replan b insert 5 keep
ln -s a current
size=$(stat -c%s a/amendments)
replan current insert 7 x energy=1 &
while [ "$(stat -c%s a/amendments)" = "$size" ]; do :; done   # Wait until the log grows.
ln -sfn b current
wait
replan a list --to 8
replan b list
```
**Right answer:** the edit is saved in one plan, or it fails, and both plans can still be read. Rule 3
in NOTES.md says that an amendment that was reported as saved is never lost, and an edit of one plan
should never overwrite another. A slightly earlier switch is refused safely, with exit 3.

**What it did:** it printed `saved amendment 2` and exited 0, but neither plan has `7 x`.
- In `a`, `verify` says `ok: amendments=1`, and the next edit removes the amendment for good.
- `b/snapshots` is overwritten with `a`'s. `list`, `verify` and `recover` exit 3 with `the log has only
  47 of its 34826347 bytes`. `b`'s log is whole, but the only copy of its settings is gone.

It's a race. Switching at each of the first 50 ms after the edit began, without the wait, did this in 9
of the 31 runs in which the edit was still going. Renaming the folders (`mv a old; mv b a`, as in
putting a backup in place) did it in 10 of 30.

### Bug 2: a search of 10,000 starts takes over two minutes
```sh
replan p init --battery 10000000 --recharge 100
awk 'BEGIN {
  for (t = 20000; t < 1020000; t++) print "insert", t, "drill energy=10007 needs-arm=placed"
  print "insert 30000000 panorama record=1000"
}' | replan p amend - > /dev/null
echo "insert 1 unstow energy=10000000 record=1 moves-arm=placed" | replan p fit - --to 10000
```
**Right answer:** "doesn't fit", in seconds. The ticket for `fit` (e5922a7) asks that of 10,000 starts
on a million activities, even for a recording that leaves too little memory at the plan's far end.

**What it did:** it gave that answer after 131 s. Without `moves-arm`, it takes 0.3 s. README.md names
this kind of plan as slower, but gives 14 s as the worst that was tried. With `--save`, other writers
wait for the search. It's an unusual plan, with a million activities that are impossible until the
arm moves. Two others of that kind took under 5 s.

### For the owner to decide
Each of these was seen, and could hurt a user. README.md or NOTES.md names all but the last.

1. **`verify` passes a log that can't be recovered.** Save six amendments, and change the first one's
   last byte, which is in its fingerprint. `verify` and `recover` both count six, with no warning. Once
   `snapshots` is lost, `recover` gives `amendments=0` and `left out: bytes=338`, and the next edit
   erases all six, though every record was whole. Should `verify` report that damage?
2. **An old `snapshots` and one damaged byte erase many amendments, with no warning.** Save six, damage
   the third, and restore `snapshots` from after the first. `verify` says ok, and the next edit erases
   2 to 6. Should an edit refuse that, or keep what it cuts?
3. **A `snapshots` that's one amendment old loses that amendment,** unless `recover` is run first.
   `verify` says ok, and the next edit or undo erases it silently. Should they mention unpublished bytes?
4. **A plan that only the first version wrote can't be recovered without `snapshots`.** With
   src/golden's log, `recover` exits 0 with `amendments=0` and leaves out all three.
5. **`recover` accepts wrong settings.** With `--battery 3` for 1000, possible activities are listed
   as impossible, and `verify` says ok.
6. **One damaged record stops all of `history`,** so the undamaged edits can't be copied to a new plan.
   Edits elsewhere in that plan are still saved, with no warning.
7. **Input that's cut just after a line saves half of a move:** the withdrawal without the insertion.
   `undo` takes it back, if someone notices.
8. **Undos get slower with history.** With a million activities and `--interval 1`, four whole-plan
   undos in a row took 2.5, 4.0, 5.4 and 7.1 s, against the ticket's "a few seconds at most". With the
   default interval, they took 1 to 3 s.
9. **An undo that needs no edits exits 1,** so a script that retries one sees a failure. This is the
   open question in NOTES.md.
10. **Links to a plan's files.** A copy made by `cp -al` shares the log. After one edit in the copy and
    one in the original, both reported as saved, the copy's is erased and the copy can't be read or
    recovered as it stands. A symbolic link from either file to another folder is refused safely, but
    the message tells the planner to edit package.stet. A link to the whole folder works.

## 2027-01-08, second review, of 3af56f0

The code is the same as above, so bugs 1 and 2 are still open, and the numbers go on from there. Two
more were seen, each a close relative of one of those. No state or start was wrong.

### Tried
- Six kinds of error, a kill and an interrupt at each file call of the built program, in 11,088 runs of
  edits, reads, `init` and `recover`. Each left the old plan or the new one, and none falsely said that
  it had saved. The traces of `init` and `insert` sync in the right order. No power was really cut.
- One command paused at each file call while another ran, in 3,018 orders. Each ended as if they had
  taken turns, except that `recover` can finish an `init` that has only made its empty log. That `init`
  then exits 1. Also a backup copied over the plan, or its files removed, at each call of an edit.
- 38,000 searches against a separate model, on plans that are long enough for `fit`'s shortcuts, with
  ticks and amounts up to 10^18. The starts and the offenders matched.
- `recover` on 18 logs of a million amendments each, in case a fingerprint could be taken for a record.
  None was. These logs, and the one in gap 13, were written by calling src/amendments.stet directly.
- Ten million activities, a name of 100 MB, 400 writers at once, pipes that pause for minutes, closed
  or full standard streams, byte-order marks, folders named like commands, and `..` through links.

### Bug 3: copying a backup over a plan during an edit leaves it unreadable
```sh
replan a init
replan a insert 5 keep
cp -R a backup
awk 'BEGIN { for (i = 1; i <= 1000000; i++) print "insert", i * 25, "heat energy=20" }' | replan a amend -
size=$(stat -c%s a/amendments)
replan a insert 7 x energy=1 &
while [ "$(stat -c%s a/amendments)" = "$size" ]; do :; done   # Wait until the log grows.
cp backup/* a/
wait
replan a recover
```
**Right answer:** the plan is the backup's, with or without the edit, and `recover` succeeds. "Restoring
a plan" in README.md asks only for `recover` afterwards, and doesn't say to stop other planners first.
A slightly earlier copy makes the edit exit 3, and leaves the restored plan whole.

**What it did:** the edit printed `saved amendment 3`, and overwrote the restored `snapshots`. `recover`
then exited 3 with `the log has only 47 of its 34826409 bytes`. That happened 5 times of 5. The backup
is unharmed, so it can be copied again, but the edit is lost. It's like bug 1, except that no folder or
link changes and the log is still the same file, so try this as well after fixing that.

### Bug 4: a search with a long sequence takes minutes, on an ordinary plan
```sh
replan p init
awk 'BEGIN {
  for (i = 1; i <= 1000000; i++) print "insert", i * 25, "heat energy=20"
  print "insert 30000000 panorama record=1000"
}' | replan p amend - > /dev/null
awk 'BEGIN {
  for (i = 0; i < 10000; i++) print "insert", 1 + i * 1000, "weather energy=2"
  print "insert 26000000 note record=1"
}' > campaign
replan p fit campaign --to 10000
```
**Right answer:** "doesn't fit", in seconds. The ticket for `fit` (e5922a7) asks that of 10,000 starts on
a million activities, with just such a recording, and sets no limit on the sequence's length.

**What it did:** it gave that answer after 183 s. With 1,000 readings it took 7 s, and with 20,000 it took
332 s. The last line is what stops every start, and a search of just that line takes 0.02 s. README.md
says that a long sequence is slower, but gives only the 7 s. Unlike bug 2, no activity in the plan is
impossible. With `--save`, other writers wait for the search.

### For the owner to decide
Each of these was seen.

11. **An edit that `history` shows as not saved can come back.** If the disk fills as `snapshots` is
    written, the edit says "may or may not be saved". NOTES.md says that `history` shows which, and it
    doesn't have the edit. But a later `recover` publishes it, unless another edit was saved first.
    Should `recover` say which amendments it added?
12. **Retrying `fit --save` saves the sequence twice.** After exit 4, the same command with a range
    saved a second drill one tick after the first, and exited 0. A repeated `insert` is refused.
13. **`recover` takes minutes on a plan that was built an edit at a time.** With 200,000 amendments, each
    in its own interval, it took 163 s on a log of 11 MB that `verify` reads in 0.2 s. README.md gives
    this cost for each amendment, but not what it adds up to.
14. **No command prints a plan's settings.** `recover` needs all five once `snapshots` is lost, and
    accepts wrong ones (gap 5), so a planner has to have kept the `init` line.
15. **`recover` overwrites the log if `snapshots` is a symbolic link to it,** and exits 0, against rule
    10. Every amendment is lost. It isn't listed as a bug, since no ordinary use makes such a link.
