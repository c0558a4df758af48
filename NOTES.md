# Notes

## Open questions
- Is rule 17 meant to hold during a restore? It can't, since a copy takes no turn. A longer log that's
  restored in the instant before an edit cuts the log is cut too, and those bytes aren't kept. The backup
  still has them. For now, README.md says to stop all edits before restoring.

## Rules that must always hold
1. The state at any time equals a full replay of the amended plan, in whole units.
2. An old snapshot is reused only if it still matches that replay.
3. A kill or a power cut never publishes an amendment alongside snapshots that it made wrong, or a
   part of an amendment. One that was reported as saved is never lost.
4. An edit replays from the last unaffected snapshot, and no further than the first later one that
   matches.
5. The report names exactly the period in which the state changed, and every activity that became
   impossible.
6. The rover never spends charge that it doesn't have, or holds more charge or data than fits.
7. An edit never removes more than one whole amendment from an undamaged log.
8. Kills, power cuts and commands that run at once never get `snapshots` refused as too old.
9. With an undamaged log and the plan's own settings, `recover` gives back the same `history`, `list`,
   `verify` and state at every tick, whichever older `snapshots` it starts from, or none. Later edits
   report what they would have.
10. `recover` never changes or creates the log, and a refusal changes no file. A kill or a power cut
    during it leaves the plan as it was, or fully recovered.
11. By a full replay, the start that `fit` gives fits, and no earlier one in the range does. It says
    "doesn't fit" only if none does.
12. `fit --save` never makes an activity impossible or saves an impossible one, even while others
    edit. It leaves the plan just as `amend` would with those edits, so the rules above cover it.
13. Without `--save`, or when it's refused, `fit` changes no file.
14. Undoing the latest amendment gives back the `list`, and the state at every tick, from just before it.
15. An undo never touches an activity that its amendment didn't change, and never overwrites a later
    change, even while others edit. It leaves the plan just as `amend` would with those edits.
16. An undo that's refused changes no file.
17. Every byte that an edit removes from the log, other than its own, is kept in the plan's folder, even
    through a kill or a power cut.
18. A command never writes to one plan what it worked out from another.
19. One damaged fingerprint, unless it's the log's last, costs `recover` no amendment.
20. An edit says `saved` only if the log still has its amendment once `snapshots` has been replaced.

## Other rules
- An activity happens at one tick, and has no duration. It may use energy, record data, send data,
  need the arm in a position and move the arm.
- An impossible activity stays in the plan and is skipped, so a later edit can make it possible again.
  An amendment that makes one impossible is saved and reported.
- The battery gains a fixed number of units each tick, up to its capacity.
- Of two activities at one tick, the one whose name sorts first, byte by byte, goes first. So a plan's
  states don't depend on the order in which it was edited.
- The rover starts with an empty memory and a stowed arm. Its settings can't change after `init`.
- An activity records before it sends, and `send=N` sends less if less is stored.
- If several things make an activity impossible, the arm is named first, then charge, then memory.
- A name is ASCII letters, digits, `-`, `_` and `.`.
- Inserting a time and name that's already planned is refused, and so is withdrawing one that isn't.
  To change an activity, withdraw and insert it in one amendment. If that changes its effects, the
  report counts it as new.
- A new activity that's impossible is reported as "now impossible".
- The changed period runs from the first tick whose state changed to the last. With several edits in
  one amendment, there may be unchanged ticks inside it.
- `amend` skips blank lines and lines that start with `#`, and refuses a file that has no edits.
  Lines end with LF or CR LF. Input whose last line doesn't, even a comment, is refused as cut short.
  A comment with more text after another kind of line break is refused.
- `fit` reports bad input first, then trouble with the plan's files, then a withdrawal that isn't
  planned, and only then a sequence that doesn't fit.
- `fit` makes a file's withdrawals first, so it can't withdraw one of that file's own insertions, and
  two insertions with one time and name are bad input even with a withdrawal between them.
- An activity that `fit` withdraws and inserts again counts as inserted, so it has to be possible.
- `fit`'s `--to` can't be before the file's own start, unless `--from` is given too.
- `fit`'s search isn't an edit's replay. It reads the plan from `--from` or the first withdrawal to the
  end, so a damaged record anywhere in that part stops it. With `--save`, other writers wait for it.
- `undo` reports bad input first, then trouble with the plan's files, then a missing amendment.
- An undo that needs no edits, because the amendment changed nothing or all of it is already back, is
  refused with exit 1, and lists nothing as already back.
- `undo` compares effects by value, so `energy=0` is the same as no energy. An activity that has only
  become possible or impossible hasn't changed.
- To find its amendment, `undo` reads the intervals that it or a later one edited, and the most recently
  edited of the others. A damaged record in one of those stops it. That reading isn't a replay.
- `history` prints an amendment's edits in order of time, which may not be the order they were given.
- Only an interval that has ever been edited has a snapshot, which is at its last tick.
- If the log has two or more whole amendments after those that `snapshots` describes, every read and
  edit exits 3, names `recover` and changes no file, whatever settings that `snapshots` has. Whole
  amendments are counted up to the first that's partial or damaged. With fewer than two, those bytes
  are unpublished, and the next amendment moves them to a `left-out` file.
- A `left-out` name is taken if anything has it, even a folder or a broken link. An edit that fails after
  it has made that file still names it, and leaves it there.
- An amendment that the first version wrote has no fingerprint. It counts as whole if `snapshots`
  describes it, or if a later amendment's fingerprint covers it.
- A `snapshots` that describes records which the log doesn't have is refused, with exit code 3.
- If the last amendment's fingerprint is damaged, or is missing as in a plan that the first version
  wrote, each command checks the whole log instead, until the next amendment. Neither `verify` nor
  `recover` reports a damaged fingerprint that `snapshots` describes or a later one covers, since no data
  is lost. Any other makes its amendment damaged, so `recover` stops there.
- `verify` doesn't wait for an edit that's under way, so it may count that edit's bytes as left out. It
  never counts those of an amendment that was already published.
- `verify` also reports damage if an activity comes after the last snapshot.
- A damaged record isn't repaired, and stops `history` altogether. Edits that don't read it still
  succeed. `verify` and `recover` always notice one that `snapshots` describes.
- `amend` and `fit` read all of their input before they open the plan's folder, so a switch before then
  gives them the other plan.
- If `amendments` or `snapshots` is a symbolic link, even to a file beside it, commands exit 3. To change
  a plan, the user has to be allowed to list its folder.
- Any command that finds the plan's files changing under it says to restore again, even if it has written
  nothing. A restore may also just make it report damage, and then it has written nothing.
- A missing log is never replaced by an empty one. `init` refuses a folder that has `snapshots`, or
  whose log has anything in it.
- `recover` reports a missing log before it asks for options or refuses them. It counts a `snapshots`
  in an unknown format as damaged, but exits 3 if the disk can't read that file.
- `recover` accepts any interval that groups the edits into the records that the log has.
- A reader may see an amendment that was never reported as saved, and that a power cut could still
  undo. `recover` publishes a killed edit's amendment too, if it's whole.
- "The change may or may not be saved" means that the disk failed as `snapshots` was being replaced.
  The plan is whole either way, and `history` shows which it is now. A power cut can still undo that
  change, until `recover` is run, or another edit is saved or is refused as a conflict.
