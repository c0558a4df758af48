fn mistake_in(text: Str) -> Text {
  _ = parse_edits(text) catch e { return e.message }
  "no mistake"
}

test "a line has an edit, a comment or nothing" {
  drill = Activity { time: 120, name: "drill", energy: 40, record: 25, needs_arm: :placed }
  text = "# Sol 3\r\n\ninsert 120 drill record=25\tneeds-arm=placed energy=40\r\n withdraw 7 nap"
  expect parse_edits(text) == [:insert(drill), :withdraw(7, "nap")]
}

test "edits read back as they're written" (edits: List<Edit>) {
  expect parse_edits(edits.map(change => edit_text(change)).join("\n")) == edits
}

test "a mistake says what's wrong and where" {
  usage = "expected 'insert TIME NAME [EFFECT...]' or 'withdraw TIME NAME'"
  expect mistake_in("\ninsert 5") == "line 2: {usage}"
  expect mistake_in("withdraw 5 nap energy=1") == "line 1: {usage}"
  expect mistake_in("insert {each("0", "1.5", "1000000000000000001")} nap")
    == "line 1: the time must be a whole number from 1 to 10^18"
  expect mistake_in("insert 5 energy=1")
    == "line 1: the name must be letters, digits, '-', '_' or '.'"
  expect mistake_in("insert 5 nap send={each("", "-1", "99999999999999999999")}")
    == "line 1: send must be a whole number from 0 to 10^18"
  expect mistake_in("insert 5 nap moves-arm=up")
    == "line 1: moves-arm must be stowed, raised or placed"
  expect mistake_in("insert 5 nap send=1 send=1") == "line 1: send is given twice"
  expect mistake_in("insert 5 nap energy").starts_with("line 1: 'energy' isn't energy=N")
  expect mistake_in("insert 5 nap speed=1").starts_with("line 1: 'speed=1' isn't energy=N")
}

test "an edit after a comment that ends in a bare CR isn't taken for part of the comment" {
  expect mistake_in("insert 5 nap\n# Sol 3\rinsert 120 drill energy=40\r")
    == "line 2: a line has to end with LF or CR LF"
}

table Ending   | text: Str {
  lf           | "\n"
  cr_lf        | "\r\n"
  cr           | "\r"
  vertical_tab | "\u{b}"
  form_feed    | "\u{c}"
  next_line    | "\u{85}"
  line         | "\u{2028}"
  paragraph    | "\u{2029}"
}

// A line with no edit is a comment.
data Line { change: Edit?, ending: Ending }

test "however its lines end, a file gives all of its edits or is refused" (lines: List<Line>) {
  var text = ""
  for line in lines {
    text.add(line.change.map(change => edit_text(change)) else "# Sol 3")
    text.add(line.ending.text)
  }

  edits = parse_edits(text) catch _ {
    expect lines.any(line => line.ending is not :lf | :cr_lf)
    return
  }

  expect edits == lines.filter_map(line => line.change)
}
