// Insertions and withdrawals, and the plan that a series of them leaves.
import ./rover { Activity, ActivityTime, Name }

// An activity is identified by its time and its name.
pub type Edit = insert(Activity) | withdraw(time: ActivityTime, name: Name)

pub type Conflict =
  | already_planned(time: ActivityTime, name: Name)
  | not_planned(time: ActivityTime, name: Name)

pub fn Edit.time(self) -> ActivityTime {
  match self {
    :insert(activity) => activity.time
    :withdraw(time, _) => time
  }
}

fn Edit.name(self) -> Str {
  match self {
    :insert(activity) => activity.name
    :withdraw(_, name) => name
  }
}

pub fn Conflict.message(self) -> Text {
  match self {
    :already_planned(time, name) => "{name} is already planned at {time}"
    :not_planned(time, name) => "{name} isn't planned at {time}"
  }
}

// Returns the activities that are left when `edits` are made to an empty plan, oldest first. They
// are in the order that they run: by time, and then by name.
pub fn activities_after(take edits: List<Edit>) -> List<Activity> {
  // The sort is stable, so it brings each activity's edits together and keeps them oldest first.
  edits.sort_by(change => (change.time(), change.name()))

  var plan = List<Activity>()
  for change in take edits {
    is_planned =
      plan.last() is some(last) and last.time == change.time() and last.name == change.name()
    match take change {
      :insert(activity) => {
        if is_planned { fail Conflict.already_planned(activity.time, activity.name) }
        plan.push(activity)
      }
      :withdraw(time, name) => {
        if not is_planned { fail Conflict.not_planned(time, name) }
        plan.pop()
      }
    }
  }

  plan
}
