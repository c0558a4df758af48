// What an edit reports, and what the reading commands then print.
import server/scenarios { write_file }
import /src/main { drives, printed, refusal, refused, with_no_plan, with_plan }

test "an insertion in the past is reported, and so is its withdrawal" with scenarios {
  with_plan(drives, () => {
    expect printed("plan state 150") == ["charge=10 stored=0 arm=stowed"]
    expect printed("plan insert 130 drill energy=40 record=25") == [
      "saved amendment 2",
      "replayed: 2 of 4 snapshots",
      "changed: ticks 130 to 259",
      "now impossible: 150 drive (not enough charge)",
    ]
    expect printed("plan state 150") == ["charge=80 stored=25 arm=stowed"]

    expect printed("plan withdraw 130 drill") == [
      "saved amendment 3",
      "replayed: 2 of 4 snapshots",
      "changed: ticks 130 to 259",
      "possible again: 150 drive",
    ]
    expect printed("plan state 150") == ["charge=10 stored=0 arm=stowed"]
  })
}

test "a change may last for no ticks, for one or for good" with scenarios {
  with_plan(drives, () => {
    expect printed("plan insert 5 image record=51")[2..]
      == ["changed: nothing", "now impossible: 5 image (not enough free memory)"]
    expect printed("plan insert 5 ping energy=1")[2..] == ["changed: tick 5"]
    expect printed("plan insert 400 unstow moves-arm=raised")[2..] == [
      "changed: from tick 400 on",
      "now impossible: 450 drive (the arm is in the wrong position)",
    ]
  })
}

test "one amendment moves an activity" with scenarios {
  with_plan(drives, () => {
    expect printed("plan amend -", input: "withdraw 150 drive\ninsert 20 drive energy=90\n")
      == ["saved amendment 2", "replayed: 3 of 5 snapshots", "changed: ticks 20 to 239"]
  })
}

test "list marks what's impossible, and history keeps what was withdrawn" with scenarios {
  with_plan(drives, () => {
    _ = printed("plan insert 130 drill energy=40")
    _ = printed("plan withdraw 450 drive")
    expect printed("plan list --from 150 --to 260") == [
      "150 drive energy=90 needs-arm=stowed (impossible: not enough charge)",
      "260 downlink energy=10 send=50",
    ]

    history = printed("plan history")
    expect history[5..]
      == ["# amendment 2", "insert 130 drill energy=40", "# amendment 3", "withdraw 450 drive"]
    expect printed("plan verify") == ["ok: amendments=3 activities=4 snapshots=4"]

    _ = printed("copy init --battery 100 --memory 50 --interval 7")
    _ = printed("copy amend -", input: history.join("\n") + "\n")
    expect printed("copy list") == printed("plan list")
  })
}

test "a rover can start with a battery that isn't full" with scenarios {
  with_plan(drives, () => {
    _ = printed("other init --charge 7 --recharge 3")
    expect printed("other state 0") == ["charge=7 stored=0 arm=stowed"]
    expect printed("other state 10") == ["charge=37 stored=0 arm=stowed"]
  })
}

test "activities at one tick run by name, and the first obstacle is the one that's named"
    with scenarios {
  sol = [
    "# Sol 1",
    "",
    "insert 10 unstow energy=5 moves-arm=placed",
    "insert 10 drill energy=20 record=20 needs-arm=placed",
    "insert 25 drill energy=20 record=20 needs-arm=placed",
    "insert 30 photo energy=5 record=15 send=30",
    "insert 32 drive energy=60",
    "insert 70 downlink energy=10 record=5 send=50",
  ]
  with_no_plan(() => {
    expect printed("plan init --battery 60 --memory 30 --recharge 2 --charge 10 --interval 20")
      == []
    write_file("sol", sol.join("\r\n") + "\r\n")
    expect printed("plan amend sol") == [
      "saved amendment 1",
      "replayed: 3 of 3 snapshots",
      "changed: from tick 10 on",
      "now impossible: 10 drill (the arm is in the wrong position)",
      "now impossible: 30 photo (not enough free memory)",
      "now impossible: 32 drive (not enough charge)",
    ]
    expect printed("plan state 30") == ["charge=45 stored=20 arm=placed"]
    expect printed("plan list --from 10 --to 32") == [
      "10 drill energy=20 record=20 needs-arm=placed (impossible: the arm is in the wrong position)",
      "10 unstow energy=5 moves-arm=placed",
      "25 drill energy=20 record=20 needs-arm=placed",
      "30 photo energy=5 record=15 send=30 (impossible: not enough free memory)",
      "32 drive energy=60 (impossible: not enough charge)",
    ]
    expect printed("plan insert 45 climb energy=61 record=31 needs-arm=stowed") == [
      "saved amendment 2",
      "replayed: 1 of 4 snapshots",
      "changed: nothing",
      "now impossible: 45 climb (the arm is in the wrong position)",
    ]
    expect printed("plan insert 100 ping energy=2")
      == ["saved amendment 3", "replayed: 1 of 5 snapshots", "changed: tick 100"]
    expect refused("plan init") == refusal(1, "plan already has a plan")
    expect printed("plan state 1000000000000000000") == ["charge=60 stored=0 arm=placed"]
  })
}
