import ./syntax { parse_edits }

const sample = "insert 130 drill energy=40\nwithdraw 150 drive\ninsert 120 unstow\n"

fn search_of(text: Str, from: ActivityTime? = none, to: ActivityTime? = none) -> Search {
  Search.new(parse_edits(text), from, to, 0)
}

fn range_of(from: ActivityTime?, to: ActivityTime?) -> (Int, Int) {
  search = search_of(sample, from, to)
  (search.from, search.to)
}

test "the insertions slide together, after withdrawals that stay where they are" {
  search = search_of(sample, 1, 500)
  expect search.edits_for(1)
    == parse_edits("withdraw 150 drive\ninsert 11 drill energy=40\ninsert 1 unstow")
  expect search.edits_for(500)
    == parse_edits("withdraw 150 drive\ninsert 510 drill energy=40\ninsert 500 unstow")
}

test "the range begins at the file's own start, and ends where it begins" {
  expect range_of(none, none) == (120, 120)
  expect range_of(7, none) == (7, 7)
  expect range_of(none, 400) == (120, 400)
}

test "a range has from one to a million starts" {
  expect range_of(1, 1_000_000) == (1, 1_000_000)
  expect range_of(1, 1_000_001) fails Mistake {
    message: "the range has more than 1,000,000 starts",
  }

  expect range_of(each(none, 120), 119) fails Mistake {
    message: "--from (120) is after --to (119)",
  }
}

test "no start may put an activity after the last tick" {
  expect search_of(sample, largest - 10).edits_for(largest - 10)[1].time() == largest
  expect range_of(largest - 20, largest - 9) fails Mistake {
    message: "a start at 999999999999999991 would put an activity after tick 10^18",
  }
}

test "a sequence has an insertion, and no two with one time and name" {
  expect search_of("withdraw 5 a") fails Mistake { message: "there are no insertions" }
  expect search_of("insert 5 a\ninsert 6 a\ninsert 5 b").insertions.size == 3
  expect search_of("insert 5 a\n{each("", "withdraw 5 a")}\ninsert 5 a energy=1") fails Mistake {
    message: "a is inserted twice at 5",
  }
}
