import ./rover { Activity }

const drill = Activity { time: 5, name: "drill", energy: 10 }
const deeper = Activity { ..drill, energy: 30 }
const aim = Activity { time: 5, name: "aim" }
const wake = Activity { time: 2, name: "wake" }

fn withdrawal(activity: Activity) -> Edit { :withdraw(activity.time, activity.name) }

fn replacement(activity: Activity) -> List<Edit> { [withdrawal(activity), :insert(activity)] }

test "what was added, removed or given other effects is put back, by time and then by name" {
  earlier: List<Edit> = [:insert(drill), :insert(aim)]
  own = replacement(deeper) + [withdrawal(aim), :insert(wake)]
  expect work_out(2, Split { earlier, own })
    == Undo { edits: [withdrawal(wake), :insert(aim)] + replacement(drill) }
}

test "one that's already back needs no edit, and one that's as it was left is put back" {
  own: List<Edit> = [:insert(drill), :insert(aim)]
  later = [withdrawal(aim)] + replacement(deeper) + replacement(drill)
  expect work_out(1, Split { own, later })
    == Undo { edits: [withdrawal(drill)], already_back: [(5, "aim")] }
}

test "one that the amendment left as it found it is ignored, even if it has changed since" {
  own = replacement(drill) + [:insert(aim), withdrawal(aim), :insert(wake)]
  later = replacement(deeper) + [:insert(aim)]
  expect work_out(2, Split { earlier: [:insert(drill)], own, later })
    == Undo { edits: [withdrawal(wake)] }
}

test "the first later change, by time and then by name, refuses the undo" {
  own: List<Edit> = [:insert(drill), :insert(aim), :insert(wake)]
  later = replacement(deeper) + replacement(Activity { ..aim, needs_arm: :raised })
  expect work_out(1, Split { own, later }) fails NoUndo {
    number: 1,
    reason: :has_changed(5, "aim"),
  }
}

test "a later withdrawal or insertion isn't overwritten" {
  (own, later): (List<Edit>, List<Edit>) =
    each((replacement(deeper), [withdrawal(drill)]), ([withdrawal(drill)], [:insert(deeper)]))
  split = Split { earlier: [:insert(drill)], own, later }
  expect work_out(2, split) fails NoUndo { number: 2, reason: :has_changed(5, "drill") }
}

test "an undo that needs no edits is refused" {
  split = each(
    Split { earlier: [:insert(drill)], own: replacement(drill) },
    Split { own: [:insert(drill)], later: [withdrawal(drill)] },
  )
  expect work_out(2, split) fails NoUndo { number: 2, reason: :nothing_to_undo }
}
