# replan

`replan` is for people who plan a rover's work. A plan is a long timeline of activities, such as drives,
drillings and downlinks, which use the battery, fill the memory and move the arm. Planners keep inserting
and withdrawing activities in the middle of that timeline, and one edit can spoil something much later.

`replan` keeps the plan in a folder. After each edit, it tells you the period in which the rover's state
changed, and which activities became impossible. It can also find where a sequence of activities fits,
and undo an earlier edit.

## Editing a plan

Build the program with `stet build -o replan`. This example makes a plan in the folder `plan`, with three
drives and a downlink. It then inserts a drilling that leaves too little charge for the first drive, and
withdraws it again.

```console
$ ./replan plan init --battery 100 --memory 50
$ ./replan plan amend - <<END
insert 150 drive energy=90 needs-arm=stowed
insert 260 downlink energy=10 send=50
insert 350 drive energy=90 needs-arm=stowed
insert 450 drive energy=90 needs-arm=stowed
END
saved amendment 1
replayed: 4 of 4 snapshots
changed: ticks 150 to 539
$ ./replan plan insert 130 drill energy=40 record=25
saved amendment 2
replayed: 2 of 4 snapshots
changed: ticks 130 to 259
now impossible: 150 drive (not enough charge)
$ ./replan plan state 150
charge=80 stored=25 arm=stowed
$ ./replan plan withdraw 130 drill
saved amendment 3
replayed: 2 of 4 snapshots
changed: ticks 130 to 259
possible again: 150 drive
$ ./replan plan verify
ok: amendments=3 activities=4 snapshots=4
```

Time is counted in *ticks*. Each saved change is an *amendment*, which is added to a log. The plan also
keeps *snapshots* of the rover's state at intervals. An edit replays the plan from the last snapshot that
it doesn't affect, and stops at the first later one that still matches, as when the battery has filled
again. The `replayed` line says how much that took.

### Activities

An activity happens at one tick, and has no duration. Of two at one tick, the one whose name sorts first
goes first. Its effects are any of these, where a position is `stowed`, `raised` or `placed`:

| Effect | What the activity does |
|-|-|
| `energy=N` | It uses that much charge. The battery regains some each tick, up to its capacity. |
| `record=N` | It stores that much data. |
| `send=N` | It sends that much data, or all that's stored if that's less. |
| `needs-arm=POSITION` | It needs the arm to be there. |
| `moves-arm=POSITION` | It moves the arm there. |

An activity is impossible if the arm isn't where it's needed, the charge is too low or the recording
doesn't fit. It then stays in the plan and does nothing, so a later edit can make it possible again. An
edit that makes one impossible is still saved. Inserting a time and name that's already planned is
refused, and so is withdrawing one that isn't. To change or move an activity, withdraw it and insert it
in one amendment. Numbers are whole, up to 10^18. Tick 0 is the starting state, so activities begin at
tick 1.

### Commands

| `replan FOLDER …` | What it does |
|-|-|
| `init` | Creates an empty plan. Its options, with their defaults, are `--battery 1000`, `--memory 1000`, `--recharge 1` (each tick), `--charge` (at tick 0; full) and `--interval 100` (ticks between snapshots). |
| `insert TIME NAME [EFFECT...]` | Adds an activity. Its time and name identify it. |
| `withdraw TIME NAME` | Removes one. |
| `amend FILE` | Makes all of a file's `insert` and `withdraw` lines, in order, or none. `-` is standard input. The last line has to end with a line break too. |
| `fit FILE [--from TIME] [--to TIME] [--reserve N] [--save]` | Finds the earliest start at which a file's insertions fit, and with `--save`, saves them there. |
| `undo N` | Puts back what amendment N changed, in a new amendment. |
| `state TIME` | Prints the state after that tick's activities. |
| `list [--from TIME] [--to TIME]` | Prints the activities, and marks the impossible ones. |
| `history` | Prints every amendment, in a form that `amend` reads. |
| `verify` | Reads the whole log, and checks every snapshot against a full replay. If bytes follow the published amendments, it adds `left out: bytes=N`, and still exits 0. |
| `recover [OPTION...]` | Publishes every whole amendment in the log, up to the first that's partial or damaged. If `snapshots` is missing or damaged, it needs all five of `init`'s options. Otherwise it takes none. |

**Keep your `init` line.** No command prints a plan's settings, and `recover` needs all five if the
snapshots are lost.

The exit code is 1 if the plan refuses the command, 2 for bad input, 3 if the plan's files are
missing, damaged or can't be written, and 4 if the command succeeded but its output was lost.

## Finding where a sequence fits

`fit` reads a file as `amend` does. Its insertions slide together and keep their spacing, and their
*start* is the tick of the earliest. Its withdrawals stay at their own ticks, and are made first. So
this searches for a place to take a sample, and then moves a drive to let a photo happen:

```console
$ ./replan sol init --battery 100 --memory 50
$ ./replan sol amend - <<END
insert 150 drive energy=90 needs-arm=stowed
insert 160 photo energy=30 record=5
insert 260 downlink energy=10 send=50
insert 350 drive energy=90 needs-arm=stowed
END
saved amendment 1
replayed: 3 of 3 snapshots
changed: ticks 150 to 439
now impossible: 160 photo (not enough charge)
$ cat > sample <<END
insert 120 unstow energy=5 moves-arm=placed
insert 130 drill energy=40 record=25 needs-arm=placed
insert 140 stow energy=5 moves-arm=stowed
END
$ ./replan sol fit sample
replan: the sequence doesn't fit at 120: 150 drive (not enough charge)
$ ./replan sol fit sample --to 400 --reserve 20
fits at 195
changed: ticks 195 to 299
$ ./replan sol fit - --from 161 --to 300 --save <<END
withdraw 150 drive
insert 1 drive energy=90 needs-arm=stowed
END
fits at 180
saved amendment 2
replayed: 2 of 3 snapshots
changed: ticks 150 to 289
possible again: 160 photo
```

It gives the earliest start from `--from` to `--to` that fits. `--from` defaults to the file's own
start, and `--to` to `--from`. A start fits if, with the whole amendment made:

1. No insertion has the time and name of an activity that's still planned.
2. Every inserted activity is possible, and so is every remaining one that's possible now. One that's
   impossible now may stay so. If it becomes possible, its effects count.
3. No tick ends with a charge that's below both `--reserve` (default 0) and that tick's present charge.

If none fits, it exits 1, and names the first offender against the lowest-numbered rule that the first
start breaks. The file needs an insertion, and no two with one time and name. A range has at most
1,000,000 starts, and none may put an activity after tick 10^18.

Without `--save`, it changes no file and never waits. With it, the search and the save are one writer's
turn, and the result is an ordinary amendment.

## Undoing an amendment

`undo` takes an amendment's number from `history`. It puts each time and name that the amendment added,
removed or gave other effects back as it was just before. This takes back the move above:

```console
$ ./replan sol undo 2
saved amendment 3
replayed: 2 of 3 snapshots
changed: ticks 150 to 289
now impossible: 160 photo (not enough charge)
$ ./replan sol history | tail -3
# amendment 3
insert 150 drive energy=90 needs-arm=stowed
withdraw 180 drive
$ ./replan sol undo 2
replan: there is nothing to undo in amendment 2
```

- One that's already back needs no edit. The report ends with a line for each, by time and then name:
  `already back: 130 drill`. If none needs an edit, the undo is refused.
- One that's as the amendment left it is put back, whatever happened to it in between.
- If one is neither, the whole undo is refused, and the first such one is named, by time and then name:
  `260 downlink has changed since amendment 1`.

It's also refused if there's no such amendment. A refusal exits 1 and changes no file. The checks and
the save are one writer's turn, and the result is an ordinary amendment, which may make activities
impossible and can itself be undone.

**An undo can double an activity,** because the plan can't know that a withdrawal and an insertion are
one activity that moved. If you move a drill from 110 to 130, then to 150, and undo the first move, you
have a drill at both 110 and 150. The only sign is `already back: 130 drill`. So undo later moves first.

## Restoring a plan

A plan's folder has two files. `amendments` is the log, and `snapshots` has the snapshots and the plan's
settings. To back up a plan that's in use, copy `snapshots` first and then `amendments`.

**Stop all edits before restoring,** and any `recover`, since a copy takes no turn. An edit says `saved`
only if the log still has its amendment once `snapshots` has been replaced. Otherwise it exits 3, and says
to restore again, because it may have written over what was restored. `recover` does the same.

**Run `recover` after every restore, and before any edit.** If `snapshots` is two or more whole
amendments behind the log, every read and edit is refused until you do. But just one amendment more
can't be told from a killed edit. It stays unpublished, `verify` counts its bytes as left out, and the
next edit moves it out of the log.

```console
$ ./replan plan recover
recovered: amendments=3 activities=4 snapshots=4
$ rm plan/snapshots
$ ./replan plan recover --battery 100 --memory 50 --recharge 1 --charge 100 --interval 100
recovered: amendments=3 activities=4 snapshots=4
```

- `recover` can't check the rover's settings that it's given, since the log doesn't have them. Wrong
  ones give wrong states, which pass `verify`. To correct them, remove `snapshots` and recover again.
  It refuses an interval only if the log's records don't fit it.
- It never changes the log, and doesn't repair it. If it prints `left out: bytes=N`, the next edit
  moves those bytes out of the log, with any amendments that follow a damaged one.
- Each amendment ends with a *fingerprint* of the log so far, which shows that it's whole. One whose only
  damage is in its fingerprint still counts as whole, if a later amendment's fingerprint covers it. That
  goes for refusing an old `snapshots` too.
- It exits 3 if the log is missing, if `snapshots` belongs to another log, or if a record that
  `snapshots` describes is damaged.
- The program's first version wrote no fingerprints. Its amendments are left out, and don't stop an
  edit, unless `snapshots` describes them or a later version has amended the plan since.

### Left-out bytes

The log may have bytes after its published amendments. They can be what a killed edit left, or saved
amendments that `snapshots` doesn't describe. So before an edit removes them, it keeps them in a new
file: `left-out-1`, or the lowest number that's free. If it can't, it exits 3 and leaves the log alone.
A refused edit makes no file.

Standard error names the file, and the byte of the log where they began. **Note that number,** which
isn't saved anywhere. With it, you can put the old log together again in another folder:

```console
$ cp plan/snapshots earlier
$ ./replan plan insert 500 photo record=5 > /dev/null
$ cp earlier plan/snapshots
$ ./replan plan insert 600 nap > /dev/null
replan: kept the log's left-out bytes, from byte 297 on, in plan/left-out-1
$ mkdir old
$ head -c 297 plan/amendments | cat - plan/left-out-1 > old/amendments
$ ./replan old recover --battery 100 --memory 50 --recharge 1 --charge 100 --interval 100
recovered: amendments=4 activities=5 snapshots=4
$ ./replan old history | tail -2
# amendment 4
insert 500 photo record=5
```

- **Damage isn't repaired.** `recover` still stops at a damaged record, so the amendments from there on
  are kept as bytes, but no command reads them.
- If a later edit has kept bytes that began earlier in the log, put that edit's log together first, and
  then use it in place of `plan/amendments`.
- No command reads or removes these files by itself. An edit that's killed just after making one may not
  have named it. The log is then as it was, and the next edit makes another.

## What is proved

Stet's compiler proves the statements in this section for every input. The proofs assume that the log
gives back the bytes that were written to it, that `snapshots` was saved with that log, and that nothing
else replaces the folder's files during a command. They rest on these definitions, so read those as part
of the claims.

| Definition | What it says |
|-|-|
| `is_plan_of` in src/edits.stet | A plan has an activity just if the last edit of its time and name inserted it. Activities run by time, and then by name. |
| `full_replay` in src/replay.stet | It gives a plan's state, tick by tick. |
| `Report.is_exact` in src/report.stet | A report has the changed period, and the activities that became impossible or possible, by a full replay of each plan. |
| `fits` in src/fit.stet | A start keeps `fit`'s three rules, by a full replay of the present plan and the amended one. |
| `is_undo_of` in src/undo.stet | Some edits are just those that an undo needs, by time and then name, and no later change is in the way. |
| `is_already_back_of` in src/undo.stet | A list has just the times and names that an amendment changed, and that are now as it found them. |
| `Head.is_right` in src/store/head.stet | The two files agree: the log's bytes hold the edits where the index says, every edit applies, and the snapshots equal a full replay and reach the last activity. |

**The rover.** A possible activity changes the charge, the data and the arm by exactly its effects,
and an impossible one changes nothing. It's impossible just for the three reasons above. Charge and
data stay between zero and their capacities.

**The answers.**
- The two files agree in a new plan, and each amendment that succeeds keeps that true. So every
  snapshot equals a full replay of the amended plan, whether it was replayed or reused.
- `recover` keeps that true as well, whether it starts from an older `snapshots` or an empty plan, and
  loses no edit that `snapshots` had. It takes any settings that it's given on trust. Finding the whole
  amendments to add is only tested.
- The state that's computed for any time equals a full replay, and so do the outcomes for `list`.
- The report has exactly the changed period, and the activities that became impossible or possible.
- An amendment is refused if it inserts what's already planned or withdraws what isn't. No other is
  refused as such a conflict.
- An amendment replays every edit, and every activity that may turn out differently. It goes on from a
  snapshot only if the state there has changed, or there's an edit by the next one. Giving an interval
  its first snapshot takes a replay besides those.
- The start that `fit` finds is in the range and fits, and no earlier one there does. It finds none only
  if none fits. With or without `--save`, its report is exactly that of the edits at that start.
- In the plan that those edits leave, every inserted activity is possible, and so is every remaining one
  that was. `fit` is refused if it withdraws something that isn't planned.

**An undo.** These also assume that it has found the amendment's edits in the log, and the earlier and
later edits of the same activities. Finding them is only tested.
- Unless it's refused, it puts back every activity that the amendment changed, and touches no other.
  What was added since stays, and what was removed since doesn't come back.
- Undoing the latest amendment gives back the plan from just before it, and so its `list` and states.
- It has just the edits that are needed, in order, and at least one. They're never refused as a conflict.
- It lists just the activities that the amendment changed and that are already back, in order.
- If it's refused because of a later change, it names the first activity that's in the way. That never
  happens to the latest amendment. It says there's nothing to undo only if no edit is needed.

**The writes.**
- A command opens one folder at most, and reaches all of the plan's files through that, and not by a path.
- Files are changed only by creating, amending or recovering a plan. `init` saves a plan only if it found
  an empty log and no `snapshots`. No amendment changes the rover's settings or the interval.
- `fit` changes no file without `--save`. With it, it amends the same version of the plan that it
  searched, with the edits at the start that it found. It writes to neither file unless a start fits.
- `undo` amends the same version of the plan that it checked, with the edits that it worked out. It
  writes to neither file if it's refused.
- An amendment keeps the part of the log that `snapshots` describes, and writes just after it. The two
  files agree whatever a killed run leaves after that part.
- An edit cuts the log only after it has saved just the bytes that it cuts in a new file. It makes that
  file only once the amendment has been worked out, so not if it's refused.
- An amendment replaces `snapshots` only after it has synced the log, and succeeds only if that file was
  saved. The new file has the amended snapshots and the log's index, and reads back as it was written.
- After that, every edit reads its amendment back from the log, and succeeds only if it's still there.
- `recover` never cuts the log or adds to it. It replaces `snapshots` at most once, after it has run
  `verify`'s check on the result and synced the log.

## What is only tested

The proofs cover what a command works out and the file calls that it makes, and not what a disk does with
those in a crash. They don't say that a command succeeds. So only tests check the following.

- Valid commands succeed and use the right files, and `history` returns what was saved. Generated
  amendments are compared with a slow model.
- A failure leaves the old plan or the new one, and a saved amendment is never lost. The tests simulate a
  kill, a power cut or a disk error at each file operation, and really kill the program on a million
  activities.
- Left-out bytes are kept through those failures too, under the right name, and the old log can be put
  together again.
- The right amendments count as whole. So an edit removes at most one, and `recover` gives back the same
  two files from any older `snapshots` or none. It never creates a log, and a failure leaves the plan as
  it was or fully recovered.
- Commands that run at once act as if they took turns, so no other edit comes between `fit`'s search or
  `undo`'s checks and the save.
- After a restore at any file operation of an edit or `recover`, the plan is whole or you're told to
  restore again.
- An open folder stays the same one when it's renamed, or a link to it is switched.
- An edit reads only the intervals that it needs.
- `verify` gives the right answer. Damage is noticed, two files that don't belong together are refused,
  and files that the first version wrote still open.
- The command line and the edits are read correctly, and all that's printed is right. That includes the
  text of a state or a report, and which conflict is named.
- `fit` names the right rule and offender, and refuses the inputs that are bad.
- `undo` finds the right edits before, in and after an amendment.
- `fit` and `undo` finish within a minute on several plans of a million activities.

Some rules are also checked each time that a command runs. Every command that opens a plan checks that
`snapshots` belongs to the log, and checks the checksum of whatever it reads. Every read and edit checks
that `snapshots` isn't too old.

## Limits and timings

- **Don't copy a plan by hard links,** as `cp -al` does. The copy shares the log, so editing both plans
  breaks one of them.
- **The two files may not be symbolic links,** or commands exit 3. An earlier version's `recover` overwrote
  the log if `snapshots` was a link to it, but this one refuses. The folder itself may be a link. To change
  a plan, you have to be allowed to list its folder.
- **`recover` may publish an edit that failed on a full disk,** even though `history` didn't show it.
- **Retrying `fit --save` after exit 4 can save the sequence twice,** since the first try has succeeded.
- **Input that's cut just after a line's end isn't noticed,** and `amend` saves the lines before the cut.
  It does refuse input that stops partway through a line.

Every command reads the whole of `snapshots`, and an edit rewrites it, so choose an interval that holds
tens or hundreds of activities. These times are for a million activities and 250,000 snapshots.

| Job | Time |
|-|-|
| An edit that soon matches a snapshot again | 50 ms, or under 10 ms with 2,500 snapshots |
| Loading all the activities, or an edit that never matches again | About a second |
| `fit`, with 10,000 starts of a short sequence | Under a second, in up to 350 MB |
| `undo` of a small, recent amendment | 40 ms |
| `undo` of the amendment that inserted them all | A second, in 200 MB |
| `recover` | One or two seconds, and 3 ms more for each amendment |

An edit or an undo takes 0.8 s more for each million earlier edits of the intervals that it edits. With a
snapshot for every activity, an undo takes two or three times as long. Every command also reads any
left-out bytes of the log, which takes 0.2 s for a million activities. If one of their records is damaged,
it may spend 1 ms on each amendment after that.

**Two kinds of search can take minutes,** and with `--save`, other writers wait for them. With 10,000
starts on a million activities, a long sequence that's spread over the plan took 7 s with 1,000 insertions,
and 3 minutes with 10,000. One whose starts each make a different set of impossible activities possible,
all through the plan, took over 2 minutes. **`recover` can take minutes too.** It took nearly 3 minutes on
200,000 amendments that each had an interval of their own.

## How it works

Each record of the log links to the previous one for the same interval, so an edit reads just the
intervals that it replays. `snapshots` also has an index of the log, under a checksum. Replacing that one
file publishes an amendment and its snapshots together. Writers take turns, and readers never wait. By
the log's fingerprints, every command refuses a `snapshots` that was saved with other records. A command
stays with the folder that it opened, even if that's renamed or a link to it is switched meanwhile.

| To read about | Start with |
|-|-|
| The command line, and what's printed | src/main.stet, src/syntax.stet and src/output.stet |
| The rover, replays and reports | src/rover.stet, src/replay.stet, src/timeline.stet and src/report.stet |
| The search and the undo | src/fit.stet and src/undo.stet |
| The plan's folder | src/store.stet, which has a part for each job in src/store/ |
| The log's format | src/amendments.stet and src/tail.stet |
| The lemmas that the proofs use | src/proofs/ |
| The tests | src/commands/ for whole commands, each module's .tests file, and test/ for the built program |

NOTES.md has the rules that must always hold, and the finer ones that this page leaves out. To check a
change, run `stet prove --thorough` and then `stet test --thorough --scripts`.
