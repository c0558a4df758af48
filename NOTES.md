# Notes

## Open questions
SPEC.md is a short brief. These are the choices that its owner may want to change.
- **What is an activity?** It happens at one tick, and has no duration. It may use energy, record
  data, send data, need the arm in a position and move the arm.
- **What does an impossible activity do?** Nothing. It stays in the plan and is skipped, so a later
  edit can make it possible again. An amendment that makes one impossible is saved and reported.
- **How does the battery fill?** By a fixed number of units each tick, up to its capacity.
- **Which of two activities at one tick goes first?** The one whose name sorts first, byte by byte.
  So a plan's states don't depend on the order in which it was edited.

## Rules that must always hold
1. The state at any time equals a full replay of the amended plan, in whole units.
2. An old snapshot is reused only if it still matches that replay.
3. A kill or a power cut never publishes an amendment alongside snapshots that it made wrong, or a
   part of an amendment. One that was reported as saved is never lost.
4. An edit replays from the last unaffected snapshot, and no further than the first later one that
   matches.
5. The report names exactly the period in which the state changed, and every activity that became
   impossible.
6. The rover never spends charge that it doesn't have, or holds more charge or data than fits.
