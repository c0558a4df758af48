# replan

An event store for rover plans that can be edited in the past. It tracks battery charge, stored data
and the arm's position. Each edit is appended to a log as an amendment. The engine then replays from
the last unaffected snapshot, stops at the first later one that still matches, and reports what
changed.

Build it with `stet build -o replan`.

```console
$ ./replan plan init --battery 100 --memory 50
$ ./replan plan amend - <<END
insert 150 drive energy=90 needs-arm=stowed
insert 260 downlink energy=10 send=50
insert 350 drive energy=90 needs-arm=stowed
insert 450 drive energy=90 needs-arm=stowed
END
saved amendment 1
replayed: 4 of 4 snapshots
changed: ticks 150 to 539
$ ./replan plan insert 130 drill energy=40 record=25
saved amendment 2
replayed: 2 of 4 snapshots
changed: ticks 130 to 259
now impossible: 150 drive (not enough charge)
$ ./replan plan state 150
charge=80 stored=25 arm=stowed
$ ./replan plan withdraw 130 drill
saved amendment 3
replayed: 2 of 4 snapshots
changed: ticks 130 to 259
possible again: 150 drive
$ ./replan plan verify
ok: amendments=3 activities=4 snapshots=4
```

## Commands

| `replan FOLDER …` | |
|-|-|
| `init` | Creates an empty plan. Its options, with their defaults, are `--battery 1000`, `--memory 1000`, `--recharge 1` (each tick), `--charge` (at tick 0; full) and `--interval 100` (ticks between snapshots). |
| `insert TIME NAME [EFFECT...]` | Adds an activity. Its time and name identify it. |
| `withdraw TIME NAME` | Removes one. |
| `amend FILE` | Makes all of a file's `insert` and `withdraw` lines, in order, or none. `-` is standard input. |
| `state TIME` | Prints the state after that tick's activities. |
| `list [--from TIME] [--to TIME]` | Prints the activities, and marks the impossible ones. |
| `history` | Prints every amendment, in a form that `amend` reads. |
| `verify` | Reads the whole log, and checks every snapshot against a full replay. |

The effects are `energy=N`, `record=N`, `send=N`, `needs-arm=POSITION` and `moves-arm=POSITION`, where
a position is `stowed`, `raised` or `placed`. An activity is impossible if the arm isn't where it's
needed, the charge is too low or the recording doesn't fit. It then stays in the plan and does
nothing. Numbers are whole, up to 10^18. Tick 0 is the starting state, so activities begin at tick 1.

The exit code is 1 if the plan refuses the command, 2 for bad input, 3 if the plan's files are
missing, damaged or can't be written, and 4 if the command succeeded but its output was lost.

## How it's stored

`FOLDER/amendments` only grows. Each record links to the previous one for the same interval, so an
edit reads just the intervals that it replays. `FOLDER/snapshots` has the snapshots and an index of
the log, under a checksum. Replacing that one file publishes an amendment and its snapshots together.
Writers take turns, and readers never wait. To back up a plan that's in use, copy `snapshots` first
and then `amendments`. Both are needed.

Every command reads the whole of `snapshots`, and an edit rewrites it, so choose an interval that
holds tens or hundreds of activities. With a million activities, an edit that soon rejoins takes under
10 ms with 2,500 snapshots, and 50 ms with 250,000. Loading them all, or an edit that never rejoins,
takes about a second.

## What's proved

A full replay is defined tick by tick, as `full_replay` in src/replay.stet. The first three lines
assume that the files give back the plan's activities, and the snapshots as they were saved. That,
and working out the activities from the edits, is only tested.

- The state that's computed for any time equals a full replay, if the snapshots do.
- The snapshots equal a full replay in a new plan, and each amendment keeps that true of every one of
  them, whether it's replayed or reused.
- The stretch between two snapshots is replayed only if it has an edit, or the old and the amended
  plan have different states at its start.
- In a full replay, charge and data stay between zero and their capacities. A possible activity pays
  for all of its energy, and an impossible one changes nothing.
- An amendment replaces `snapshots` only after the timeline has been amended, and the log has been
  appended to and synced. It succeeds only if that file was saved.

## What's only tested

- The changed period, the activities that became impossible or possible, and the states that come
  back from the files are compared with a slow model, on generated amendments.
- That a failure leaves the old plan or the new one: a simulated kill, power cut or disk error at each
  file operation, and real kills on a plan of a million activities.
- Commands that run at once, damaged files, the syntax of edits and all that's printed.

Checksums are checked at run time, on whatever a command reads.
