// What `fit` is asked: a sequence of edits, and the starts to which its insertions may slide.
import ./edits { Edit }
import ./rover { Activity, ActivityTime, Units, largest }
import ./syntax { Mistake }

const most_starts = 1_000_000

// The withdrawals and the insertions are each in the file's order. `own_start` is the tick of the
// earliest insertion there.
pub type Search {
  pub readonly withdrawals: List<Edit>,
  pub readonly insertions: List<Activity>,
  pub readonly own_start: ActivityTime,
  pub readonly from: ActivityTime,
  pub readonly to: ActivityTime,
  pub readonly reserve: Units,
}
  claim @from <= @to and not @insertions.is_empty() and are_distinct(@insertions)
  claim every change in @withdrawals { change is :withdraw(_, _) }
  claim every insertion in @insertions {
    @own_start <= insertion.time and insertion.time - @own_start + @to <= largest
  }

pub spec fn are_distinct(activities: [Activity]) -> Bool {
  activities.all_distinct(activity => (activity.time, activity.name))
}

// An insertion, once the sequence has slid to `start`. The clamp does nothing to a start in range.
pub spec fn Search.moved(self, insertion: Activity, start: Int) -> Activity {
  Activity { ..insertion, time: (insertion.time + start - @own_start).clamp(1, largest) }
}

pub spec fn Search.inserted_at(self, start: Int) -> [Activity] {
  @insertions.map(insertion => @moved(insertion, start))
}

pub spec fn Search.edits_at(self, start: Int) -> [Edit] {
  @withdrawals + @inserted_at(start).map(activity => Edit.insert(activity))
}

pub spec fn Search.keeps(self, activity: Activity) -> Bool {
  not @withdrawals.has(:withdraw(activity.time, activity.name))
}

// Whether every edit is after `time`, whichever start is chosen.
pub spec fn Search.is_after(self, time: Int) -> Bool {
  time < @from and every change in @withdrawals { time < change.time() }
}

pub fn Search.new(edits: [Edit], from: ActivityTime?, to: ActivityTime?, reserve: Units) -> Search {
  claim if succeeds {
    result.insertions == edits.filter_map(change => change.inserted())
      and result.withdrawals == edits.filter(change => change is :withdraw(_, _))
      and result.insertions.any(insertion => insertion.time == result.own_start)
      and result.from == (from else result.own_start)
      and result.to == (to else result.from)
      and result.reserve == reserve
  }

  insertions = edits.filter_map(change => change.inserted())
  own_start = insertions.min_by(activity => activity.time)?.time
    else fail Mistake { message: "there are no insertions" }
  refuse_repeats(insertions)

  first = from else own_start
  last = to else first
  if first > last {
    fail Mistake { message: "--from ({first}) is after --to ({last})" }
  }

  if last - first >= most_starts {
    fail Mistake { message: "the range has more than {most_starts.with_commas()} starts" }
  }

  if insertions.any(activity => activity.time - own_start + last > largest) {
    fail Mistake { message: "a start at {last} would put an activity after tick 10^18" }
  }

  withdrawals = edits.filter(change => change is :withdraw(_, _))
  Search { withdrawals, insertions, own_start, from: first, to: last, reserve }
}

fn refuse_repeats(insertions: [Activity]) {
  claim if succeeds { are_distinct(insertions) }

  var seen = Set<(Int, Text)>()
  for done, activity in insertions {
    invariant every earlier in insertions[..done] { seen.has((earlier.time, earlier.name)) }

    if not seen.add((activity.time, activity.name)) {
      fail Mistake { message: "{activity.name} is inserted twice at {activity.time}" }
    }
  }
}

// Returns the first tick that an edit may be at, whichever start is chosen.
pub fn Search.first_tick(self) -> ActivityTime {
  claim @is_after(result - 1)

  min(@withdrawals.min_by(change => change.time())?.time() else @from, @from)
}

// Returns one of the insertions, as it is when the sequence begins at `start`.
pub fn Search.slid(self, insertion: Activity, start: ActivityTime) -> Activity {
  claim result == @moved(insertion, start)

  Activity { ..insertion, time: insertion.time - @own_start + start }
}

// Returns the amendment that begins the sequence at `start`.
pub fn Search.edits_for(self, start: ActivityTime) -> List<Edit> {
  claim result == @edits_at(start)

  @withdrawals + @insertions.map(insertion => Edit.insert(@slid(insertion, start)))
}
