const drill = Activity { time: 5, name: "drill", energy: 10 }
const aim = Activity { time: 5, name: "aim" }
const wake = Activity { time: 2, name: "wake" }

test "activities run by time and then by name, whenever they were inserted" {
  expect activities_after([:insert(drill), :insert(aim), :insert(wake)]) == [wake, aim, drill]
}

test "a withdrawal removes only the activity with that time and name" {
  later = Activity { ..drill, time: 6 }
  expect activities_after([:insert(drill), :insert(later), :insert(aim), :withdraw(5, "drill")])
    == [aim, later]
}

test "an activity is replaced by withdrawing it and inserting another" {
  deeper = Activity { ..drill, energy: 30 }
  expect activities_after([:insert(drill), :withdraw(5, "drill"), :insert(deeper)]) == [deeper]
}

test "an edit has to apply to the plan as the earlier ones left it" {
  expect activities_after([:insert(drill), :insert(drill)]) fails :already_planned(5, "drill")
  expect activities_after([:withdraw(5, "drill"), :insert(drill)]) fails :not_planned(5, "drill")
  expect activities_after([:insert(aim), :withdraw(5, "drill")]) fails :not_planned(5, "drill")
}
