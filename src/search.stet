// What `fit` is asked: a sequence of edits, and the starts to which its insertions may slide.
import ./edits { Edit }
import ./rover { Activity, ActivityTime, Units, largest }
import ./syntax { Mistake }

const most_starts = 1_000_000

// The withdrawals and the insertions are each in the file's order. `own_start` is the tick of the
// earliest insertion there.
pub type Search {
  pub readonly withdrawals: List<Edit>,
  pub readonly insertions: List<Activity>,
  pub readonly own_start: ActivityTime,
  pub readonly from: ActivityTime,
  pub readonly to: ActivityTime,
  pub readonly reserve: Units,
}

pub fn Search.new(edits: [Edit], from: ActivityTime?, to: ActivityTime?, reserve: Units) -> Search {
  insertions = edits.filter_map(change => change.inserted())
  own_start = insertions.min_by(activity => activity.time)?.time
    else fail Mistake { message: "there are no insertions" }
  refuse_repeats(insertions)

  first = from else own_start
  last = to else first
  if first > last {
    fail Mistake { message: "--from ({first}) is after --to ({last})" }
  }

  if last - first >= most_starts {
    fail Mistake { message: "the range has more than {most_starts.with_commas()} starts" }
  }

  if insertions.any(activity => activity.time - own_start + last > largest) {
    fail Mistake { message: "a start at {last} would put an activity after tick 10^18" }
  }

  withdrawals = edits.filter(change => change is :withdraw(_, _))
  Search { withdrawals, insertions, own_start, from: first, to: last, reserve }
}

fn refuse_repeats(insertions: [Activity]) {
  var seen = Set<(Int, Text)>()
  for activity in insertions {
    if not seen.add((activity.time, activity.name)) {
      fail Mistake { message: "{activity.name} is inserted twice at {activity.time}" }
    }
  }
}

// Returns the first tick that an edit may be at, whichever start is chosen.
pub fn Search.first_tick(self) -> ActivityTime {
  min(@withdrawals.min_by(change => change.time())?.time() else @from, @from)
}

// Returns one of the insertions, as it is when the sequence begins at `start`.
pub fn Search.slid(self, insertion: Activity, start: ActivityTime) -> Activity {
  Activity { ..insertion, time: insertion.time - @own_start + start }
}

// Returns the amendment that begins the sequence at `start`.
pub fn Search.edits_for(self, start: ActivityTime) -> List<Edit> {
  @withdrawals + @insertions.map(insertion => Edit.insert(@slid(insertion, start)))
}
