// The edits that take back an amendment.
import ./edits { Edit, Split, last_edit, sort_by_activity }
import ./rover { ActivityTime, Name, largest }

pub type AmendmentNumber = Int where 1 <= it <= largest, "must be from 1 to 10^18"

pub data NoUndo { number: AmendmentNumber, reason: Reason }

pub type Reason = no_such_amendment | nothing_to_undo | has_changed(time: ActivityTime, name: Name)

pub fn NoUndo.message(self) -> Text {
  match @reason {
    :no_such_amendment => "there is no amendment {@number}"
    :nothing_to_undo => "there is nothing to undo in amendment {@number}"
    :has_changed(time, name) => "{time} {name} has changed since amendment {@number}"
  }
}

// Returns the edits that undo the amendment that `split` is around, by time and then by name.
pub fn edits_for(number: AmendmentNumber, take split: Split) -> List<Edit> {
  sort_by_activity(edit split.earlier)
  sort_by_activity(edit split.own)
  sort_by_activity(edit split.later)

  var edits = List<Edit>()
  for done, change in split.own {
    time = change.time()
    name = change.name()
    if split.own.get(done + 1) is some(next) and next.time() == time and next.name() == name {
      continue
    }

    found = last_edit(split.earlier, time, name)?.inserted()
    left = change.inserted()
    now = (last_edit(split.later, time, name) else change).inserted()
    if left == found or now == found { continue }
    if now != left { fail NoUndo { number, reason: :has_changed(time, name) } }
    if now is not none { edits.push(:withdraw(time, name)) }
    if take found is some(activity) { edits.push(:insert(activity)) }
  }

  // An amendment with no edits would have no records, so `recover` couldn't find it.
  if edits.is_empty() { fail NoUndo { number, reason: :nothing_to_undo } }
  edits
}
