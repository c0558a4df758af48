# Notes

There are no open questions about the spec.

## Rules that must always hold
1. The state at any time equals a full replay of the amended plan, in whole units. An old snapshot is
   reused only if it still matches that replay.
2. An edit replays from the last unaffected snapshot, and no further than the first later one that
   matches.
3. The report names exactly the period in which the state changed, and every activity that became
   impossible.
4. The rover never spends charge that it doesn't have, or holds more charge or data than fits.
5. A kill or a power cut never publishes a part of an amendment, or an amendment alongside snapshots
   that it made wrong. During `recover`, it leaves the plan as it was, or fully recovered.
6. An edit says `saved` only if the log still has its amendment once `snapshots` has been replaced.
   After that, no kill or power cut loses it.
7. Kills, power cuts and commands that run at once never get `snapshots` refused as too old.
8. An edit never removes more than one whole amendment from an undamaged log. Every byte that it
   removes, other than its own, is kept in the plan's folder, even through a kill or a power cut. That
   doesn't cover a log that's restored during the edit.
9. An edit or a `recover` that's refused changes no file, and nor does `fit` without `--save`.
10. A command never writes to one plan what it worked out from another.
11. `recover` never changes or creates the log.
12. With an undamaged log and the plan's own settings, `recover` gives back the same `history`, `list`,
    `verify` and state at every tick, whichever older `snapshots` it starts from, or none. Later edits
    report what they would have. One damaged fingerprint, unless it's the log's last, costs it no
    amendment.
13. `fit --save` and `undo` leave the plan just as `amend` would with their edits, so every rule about an
    edit covers them.
14. By a full replay, the start that `fit` gives fits, and no earlier one in the range does. It says
    "doesn't fit" only if none does. `fit --save` never makes an activity impossible or saves an
    impossible one, even while others edit.
15. An undo never touches an activity that its amendment didn't change, and never overwrites a later
    change, even while others edit. Undoing the latest amendment gives back the `list`, and the state at
    every tick, from just before it.

## Other rules

### Activities and reports
- The rover starts with an empty memory and a stowed arm.
- An activity records before it sends.
- If several things make an activity impossible, the arm is named first, then charge, then memory.
- A name is ASCII letters, digits, `-`, `_` and `.`. Names are compared byte by byte.
- The report counts an activity as new if an amendment withdraws it and inserts it with other effects.
  A new activity that's impossible is reported as "now impossible".
- The changed period runs from the first tick whose state changed to the last. With several edits in
  one amendment, there may be unchanged ticks inside it.
- Only an interval that has ever been edited has a snapshot, which is at its last tick.
- `history` prints an amendment's edits in order of time, which may not be the order they were given.

### Input
- `amend` and `fit` skip blank lines and lines that start with `#`, and refuse a file that has no edits.
  Lines end with LF or CR LF, and that goes for a comment on the last line too. A comment with more text
  after another kind of line break is refused.
- They read all of their input before they open the plan's folder, so a switch before then gives them
  the other plan.
- `fit` and `undo` report bad input first, and then trouble with the plan's files. Next comes a
  withdrawal that isn't planned or an amendment that's missing, and only then any other refusal.

### `fit`
- It can't withdraw one of its file's own insertions, and two insertions with one time and name are bad
  input even with a withdrawal between them.
- An activity that it withdraws and inserts again counts as inserted, so it has to be possible.
- `--to` can't be before the file's own start, unless `--from` is given too.
- Its search isn't a replay in the sense of rule 2. It reads the plan from `--from` or the first
  withdrawal to the end, so a damaged record anywhere in that part stops it.

### `undo`
- It compares effects by value, so `energy=0` is the same as no energy. An activity that has only become
  possible or impossible hasn't changed.
- An undo that's refused because it needs no edits lists nothing as already back.
- To find its amendment, it reads the intervals that it or a later one edited, and the most recently
  edited of the others. A damaged record in one of those stops it. That reading isn't a replay either.

### The plan's files
- Old `snapshots` are refused with exit 3 and a message that names `recover`, whatever settings they
  have. The whole amendments after them are counted up to the first that's partial or damaged.
- A `snapshots` that describes records which the log doesn't have is refused, with exit 3.
- If the last amendment's fingerprint is damaged, or is missing as in a plan that the first version
  wrote, each command checks the whole log instead, until the next amendment. Neither `verify` nor
  `recover` reports a damaged fingerprint that `snapshots` describes or a later one covers, since no data
  is lost. Any other makes its amendment damaged, so `recover` stops there.
- A damaged record stops `history` altogether, but edits that don't read it still succeed. `verify` and
  `recover` always notice one that `snapshots` describes.
- `verify` also reports damage if an activity comes after the last snapshot.
- `verify` may count the bytes of an edit that's under way as left out. It never counts those of an
  amendment that was already published.
- A `left-out` name is taken if anything has it, even a folder or a broken link. An edit that fails after
  it has made that file still names it, and leaves it there.
- Any command that finds the plan's files changing under it says to restore again, even if it has written
  nothing. A restore may also just make it report damage, and then it has written nothing.
- A missing log is never replaced by an empty one. `init` refuses a folder that has `snapshots`, or
  whose log has anything in it.
- `recover` reports a missing log before it asks for options or refuses them. It counts a `snapshots`
  in an unknown format as damaged, but exits 3 if the disk can't read that file.
- `recover` publishes a killed edit's amendment too, if it's whole.
- A reader may see an amendment that was never reported as saved, and that a power cut could still undo.
- "The change may or may not be saved" means that the disk failed as `snapshots` was being replaced.
  The plan is whole either way, and `history` shows which it is now. A power cut can still undo that
  change, until `recover` is run, or another edit is saved or is refused as a conflict.
