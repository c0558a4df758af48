# Reviews

## 2027-01-08, of a798472

Two bugs were seen. No state, report, start or undo was wrong.

### Tried
- About 4,000 random sessions of 60 commands (`amend`, `undo`, `fit`, and `recover` from any older
  `snapshots` or none), against a separate tick-by-tick model. They had many ties, ticks and amounts
  near 10^18, and intervals from 1 to 10^18. The reports, refusals, states, lists and histories matched.
- Both files cut short at every byte, and a bit flipped in every byte. A write that fails partway.
- Six callers editing, undoing, fitting, verifying and recovering at once, with about 300 real kills.
- Odd numbers, names, line endings and folder names, a plan inside a plan, `history` piped into
  `amend`, links, and a folder, link or log that's replaced during an edit.
- `undo` and `fit` on several plans of a million activities.

### Bug 1: switching a plan's folder during an edit loses that edit, and breaks the other plan
```sh
replan a init
awk 'BEGIN { for (i = 1; i <= 1000000; i++) print "insert", i * 25, "heat energy=20" }' | replan a amend -
replan b init --battery 77
replan b insert 5 keep
ln -s a current
size=$(stat -c%s a/amendments)
replan current insert 7 x energy=1 &
while [ "$(stat -c%s a/amendments)" = "$size" ]; do :; done   # Wait until the log grows.
ln -sfn b current
wait
replan a list --to 8
replan b list
```
**Right answer:** the edit is saved in one plan, or it fails, and both plans can still be read. Rule 3
in NOTES.md says that an amendment that was reported as saved is never lost, and an edit of one plan
should never overwrite another. A slightly earlier switch is refused safely, with exit 3.

**What it did:** it printed `saved amendment 2` and exited 0, but neither plan has `7 x`.
- In `a`, `verify` says `ok: amendments=1`, and the next edit removes the amendment for good.
- `b/snapshots` is overwritten with `a`'s. `list`, `verify` and `recover` exit 3 with `the log has only
  47 of its 34826347 bytes`. `b`'s log is whole, but the only copy of its settings is gone.

It's a race. Switching at each of the first 50 ms after the edit began, without the wait, did this in 9
of the 31 runs in which the edit was still going. Renaming the folders (`mv a old; mv b a`, as in
putting a backup in place) did it in 10 of 30.

### Bug 2: a search of 10,000 starts takes over two minutes
```sh
replan p init --battery 10000000 --recharge 100
awk 'BEGIN {
  for (t = 20000; t < 1020000; t++) print "insert", t, "drill energy=10007 needs-arm=placed"
  print "insert 30000000 panorama record=1000"
}' | replan p amend - > /dev/null
echo "insert 1 unstow energy=10000000 record=1 moves-arm=placed" | replan p fit - --to 10000
```
**Right answer:** "doesn't fit", in seconds. The ticket for `fit` (e5922a7) asks that of 10,000 starts
on a million activities, even for a recording that leaves too little memory at the plan's far end.

**What it did:** it gave that answer after 131 s. Without `moves-arm`, it takes 0.3 s. README.md names
this kind of plan as slower, but gives 14 s as the worst that was tried. With `--save`, other writers
wait for the search. It's an unusual plan, with a million activities that are impossible until the
arm moves. Two others of that kind took under 5 s.

### For the owner to decide
Each of these was seen, and could hurt a user. README.md or NOTES.md names all but the last.

1. **`verify` passes a log that can't be recovered.** Save six amendments, and change the first one's
   last byte, which is in its fingerprint. `verify` and `recover` both count six, with no warning. Once
   `snapshots` is lost, `recover` gives `amendments=0` and `left out: bytes=338`, and the next edit
   erases all six, though every record was whole. Should `verify` report that damage?
2. **An old `snapshots` and one damaged byte erase many amendments, with no warning.** Save six, damage
   the third, and restore `snapshots` from after the first. `verify` says ok, and the next edit erases
   2 to 6. Should an edit refuse that, or keep what it cuts?
3. **A `snapshots` that's one amendment old loses that amendment,** unless `recover` is run first.
   `verify` says ok, and the next edit or undo erases it silently. Should they mention unpublished bytes?
4. **A plan that only the first version wrote can't be recovered without `snapshots`.** With
   src/golden's log, `recover` exits 0 with `amendments=0` and leaves out all three.
5. **`recover` accepts wrong settings.** With `--battery 3` for 1000, possible activities are listed
   as impossible, and `verify` says ok.
6. **One damaged record stops all of `history`,** so the undamaged edits can't be copied to a new plan.
   Edits elsewhere in that plan are still saved, with no warning.
7. **Input that's cut just after a line saves half of a move:** the withdrawal without the insertion.
   `undo` takes it back, if someone notices.
8. **Undos get slower with history.** With a million activities and `--interval 1`, four whole-plan
   undos in a row took 2.5, 4.0, 5.4 and 7.1 s, against the ticket's "a few seconds at most". With the
   default interval, they took 1 to 3 s.
9. **An undo that needs no edits exits 1,** so a script that retries one sees a failure. This is the
   open question in NOTES.md.
10. **Links to a plan's files.** A copy made by `cp -al` shares the log. After one edit in the copy and
    one in the original, both reported as saved, the copy's is erased and the copy can't be read or
    recovered as it stands. A symbolic link from either file to another folder is refused safely, but
    the message tells the planner to edit package.stet. A link to the whole folder works.
