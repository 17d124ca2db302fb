// That the reading order is a valid one to sort by.
part of reading

proof fn can_be_sorted(files: [Numbered]) {
  claim is_strict_weak_order(files, (a, b) => comes_before(a, b))

  prove every a in files {
    every b in files {
      every c in files {
        not (comes_before(a, b) and comes_before(b, a))
          and if comes_before(a, c) { comes_before(a, b) or comes_before(b, c) }
      }
    }
  } by {
    files_are_ordered(a, b, c)
  }
}

proof fn files_are_ordered(a: Numbered, b: Numbered, c: Numbered) {
  claim not (comes_before(a, b) and comes_before(b, a))
  claim if comes_before(a, c) { comes_before(a, b) or comes_before(b, c) }

  pairs_are_ordered(a.place.volume, b.place.volume, c.place.volume)
  pairs_are_ordered(a.later_numbers, b.later_numbers, c.later_numbers)
}

proof fn pairs_are_ordered(a: [Number], b: [Number], c: [Number]) {
  claim not (a < b and b < a) and not (b < c and c < b) and not (a < c and c < a)
  claim (a < b or b < a or a == b) and (b < c or c < b or b == c) and (a < c or c < a or a == c)
  claim if a < c { a < b or b < c }

  lists_are_ordered(a, b, c)
  lists_are_ordered(b, c, a)
  lists_are_ordered(a, c, b)
}

proof fn lists_are_ordered(a: [Number], b: [Number], c: [Number]) {
  claim not (a < b and b < a)
  claim a < b or b < a or a == b
  claim if a < c { a < b or b < c }

  if a.size > 0 and b.size > 0 {
    lists_are_ordered(a[1..], b[1..], if c.size > 0 { c[1..] } else { c })
  }
}
