// An edit as a line of text, which is how planners write one and how it's shown to them:
//
//     insert 120 drill energy=40 record=25 needs-arm=placed
//     withdraw 120 drill
import ./edits { Edit }
import ./rover { Activity, ActivityTime, Arm, Name, Units }

pub data Mistake { message: Text }

// Reads all of a file of edits, which has to have at least one.
pub fn parse_file(contents: [u8]) -> List<Edit> {
  if contents.last() is some(last) and last != '\n' {
    fail Mistake {
      message: "the edits don't end with a line break, so they may have been cut short",
    }
  }

  edits = parse_edits(contents.utf8() else fail Mistake { message: "the edits aren't UTF-8" })
  if edits.is_empty() { fail Mistake { message: "there are no edits" } }
  edits
}

// Reads a line for each edit. Blank lines and those that start with # are skipped.
pub fn parse_edits(text: Str) -> List<Edit> {
  var edits = List<Edit>()
  for index, line in text.lines() {
    parsed = parse_line(line) catch e { fail Mistake { message: "line {index + 1}: {e.message}" } }
    if take parsed is some(change) { edits.push(change) }
  }

  edits
}

fn parse_line(line: Str) -> Edit? {
  if line.is_blank() { return none }
  if not line.trim_start().starts_with("#") { return parse_edit(line) }
  if hides_a_line(line.trim_start()) {
    fail Mistake { message: "a line has to end with LF or CR LF" }
  }

  none
}

// An editor may start a new line after any of these.
const other_line_breaks = ["\r", "\u{b}", "\u{c}", "\u{85}", "\u{2028}", "\u{2029}"]

fn hides_a_line(comment: Str) -> Bool {
  other_line_breaks.any(ending => comment.cut_text(ending).1 is some(rest) and not rest.is_blank())
}

fn parse_edit(line: Str) -> Edit {
  words = line.words().list()
  match words[..] {
    ["insert", time, name, ..] =>
      :insert(parse_activity(parse_time(time), parse_name(name), words[3..]))
    ["withdraw", time, name] => :withdraw(parse_time(time), parse_name(name))
    else => fail Mistake {
      message: "expected 'insert TIME NAME [EFFECT...]' or 'withdraw TIME NAME'",
    }
  }
}

// Each effect is a word such as energy=40.
pub fn parse_activity(time: ActivityTime, take name: Name, effects: [Str]) -> Activity {
  var activity = Activity { time, name }
  for i, effect in effects {
    (key, some(value)) = effect.cut('=') else fail unknown_effect(effect)
    match key {
      "energy" => activity.energy = parse_units(key, value)
      "record" => activity.record = parse_units(key, value)
      "send" => activity.send = parse_units(key, value)
      "needs-arm" => activity.needs_arm = parse_arm(key, value)
      "moves-arm" => activity.moves_arm = parse_arm(key, value)
      else => fail unknown_effect(effect)
    }

    if effects[..i].any(earlier => earlier.cut('=').0 == key) {
      fail Mistake { message: "{key} is given twice" }
    }
  }

  activity
}

fn unknown_effect(effect: Str) -> Mistake {
  Mistake {
    message: "'{effect}' isn't energy=N, record=N, send=N, needs-arm=POSITION or moves-arm=POSITION",
  }
}

fn parse_time(word: Str) -> ActivityTime {
  if word.to_int() is some(number) and ActivityTime.of(number) is some(time) { return time }
  fail Mistake { message: "the time must be a whole number from 1 to 10^18" }
}

fn parse_name(word: Str) -> Name {
  Name.of(word) else fail Mistake { message: "the name must be letters, digits, '-', '_' or '.'" }
}

fn parse_units(key: Str, word: Str) -> Units {
  if word.to_int() is some(number) and Units.of(number) is some(units) { return units }
  fail Mistake { message: "{key} must be a whole number from 0 to 10^18" }
}

fn parse_arm(key: Str, word: Str) -> Arm {
  Arm.from_name(word) else fail Mistake { message: "{key} must be stowed, raised or placed" }
}

pub fn edit_text(change: Edit) -> Text {
  match change {
    :insert(activity) => "insert {activity_text(activity)}"
    :withdraw(time, name) => "withdraw {time} {name}"
  }
}

pub fn activity_text(activity: Activity) -> Text {
  var text = "{activity.time} {activity.name}"
  if activity.energy > 0 { text.add(" energy={activity.energy}") }
  if activity.record > 0 { text.add(" record={activity.record}") }
  if activity.send > 0 { text.add(" send={activity.send}") }
  if activity.needs_arm is some(arm) { text.add(" needs-arm={arm.name}") }
  if activity.moves_arm is some(arm) { text.add(" moves-arm={arm.name}") }
  text
}
