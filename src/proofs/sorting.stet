// What a stable sort does to a group of items that tie. Every stable sort gives the same list, so
// it's enough to show this of an insertion sort.

// Items that all tie with each other are in the same order after a stable sort as before it.
pub proof fn ties_stay_in_order<T: Exact>(
  sorted: [T],
  items: [T],
  before: fn(T, T) -> Bool,
  keep: fn(T) -> Bool,
) {
  require is_order(items, before), sorted.sorted(before), keeps_ties(sorted, items, before)
  require every a in items, b in items {
    if keep(a) and keep(b) { not before(a, b) }
  }

  claim identical(sorted.filter(keep), items.filter(keep))

  insertion_loses_nothing(items, before)
  insertion_is_stable(items, before, keep)
  keeps_ties_by_indexes(insertion_sort(items, before), items, sources(items, before), before)
  stable_sorts_agree(sorted, insertion_sort(items, before), items, before)
}

spec fn is_order<T: Exact>(items: [T], before: fn(T, T) -> Bool) -> Bool {
  every a in items, b in items {
    if before(a, b) {
      not before(b, a) and every c in items { before(a, c) or before(c, b) }
    }
  }
}

spec fn insertion_sort<T: Exact>(items: [T], before: fn(T, T) -> Bool) -> [T] {
  claim result.size == items.size

  last = items.last() else return []
  done = insertion_sort(items[..items.size - 1], before)
  at = slot(done, last, before)
  done[..at] + [last] + done[at..]
}

// Returns the index that each item of the insertion sort came from.
spec fn sources<T: Exact>(items: [T], before: fn(T, T) -> Bool) -> [Int] {
  claim result.size == items.size

  last = items.last() else return []
  done = sources(items[..items.size - 1], before)
  at = slot(insertion_sort(items[..items.size - 1], before), last, before)
  done[..at] + [items.size - 1] + done[at..]
}

spec fn slot<T: Exact>(done: [T], next: T, before: fn(T, T) -> Bool) -> Int {
  claim 0 <= result <= done.size

  done.find_where(item => before(next, item)) else done.size
}

proof fn insertion_loses_nothing<T: Exact>(items: [T], before: fn(T, T) -> Bool) {
  claim is_gathered(insertion_sort(items, before), items, sources(items, before))

  if items.last() is some(last) {
    earlier = items[..items.size - 1]
    insertion_loses_nothing(earlier, before)
  }
}

proof fn insertion_is_stable<T: Exact>(items: [T], before: fn(T, T) -> Bool, keep: fn(T) -> Bool) {
  require is_order(items, before)
  require every a in items, b in items {
    if keep(a) and keep(b) { not before(a, b) }
  }

  spec sorted = insertion_sort(items, before)
  spec from = sources(items, before)
  claim sorted.sorted(before)
  claim every j in 0..items.size {
    every i in 0..j { from[i] < from[j] or before(sorted[i], sorted[j]) }
  }

  claim identical(sorted.filter(keep), items.filter(keep))

  if items.last() is some(last) {
    earlier = items[..items.size - 1]
    insertion_is_stable(earlier, before, keep)
    insertion_loses_nothing(earlier, before)
    done = insertion_sort(earlier, before)
    at = slot(done, last, before)
    prove every item in done { items.has(item) }
    prove every i in 0..at { not before(last, done[i]) }
    prove every i in at..done.size { before(last, done[i]) }
    prove every i in at..done.size { not before(done[i], last) }
    if keep(last) { filter_none(done[at..], keep) }
    filter_join(done[..at], done[at..], keep)
    filter_join(earlier, [last], keep)
  }
}
