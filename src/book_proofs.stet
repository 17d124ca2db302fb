// Terms and lemmas for the proofs of the book's claims. None of this runs.
part of book

spec fn were_moved_on(day: Int, findings: [Finding], cuttings: [Cutting]) -> Bool {
  every finding in findings {
    finding.fate is :moved
      and (finding.cutting >= cuttings.size or cuttings[finding.cutting].day == day)
  }
}

// Apart from what's moved, the days are the same but for `count` fewer words cut on the last.
spec fn has_less_cut(before: [Day], after: [Day], count: Int) -> Bool {
  after.size == before.size and every at, day in after {
    (was, now) = (before[at].tally, day.tally)
    (now.fresh, now.revised, now.restored) == (was.fresh, was.revised, was.restored)
      and now.replaced == was.replaced
      and now.cut == was.cut - (if at == after.size - 1 { count } else { 0 })
  }
}

spec fn have_same_fresh(before: [Day], after: [Day]) -> Bool {
  after.size == before.size and every at, day in after { day.tally.fresh == before[at].tally.fresh }
}

// No day has fewer fresh words, unless one of its writings was counted again.
spec fn keep_fresh(before: [Day], after: [Day], recounts: [Recount], written: [Writing]) -> Bool {
  after.size >= before.size and every at, day in before {
    after[at].tally.fresh >= day.tally.fresh or any recount in recounts {
      recount.writing < written.size and written[recount.writing].day == at
    }
  }
}

// The order of the saves has no bearing on whether they only move words.
proof fn same_words_in_any_order(chapters: Chapters, given: [Save], sorted: [Save]) {
  require is_permutation(given, sorted)

  spec first = given.map(save => save.change)
  spec second = sorted.map(save => save.change)
  claim has_same_words(chapters, first) == has_same_words(chapters, second)

  joined_in_any_order(first, second, change => chapters.get(change.name)?.words else [])
  joined_in_any_order(first, second, change => change.prose?.words else [])
}

proof fn joined_in_any_order(first: [Change], second: [Change], part: fn(Change) -> List<Word>) {
  require is_permutation(first, second)
  claim is_permutation(first.flat_map(part), second.flat_map(part))

  prove every word in first.flat_map(part) + second.flat_map(part) {
    first.flat_map(part).count_of(word) == second.flat_map(part).count_of(word)
  } by {
    // Each count is a sum over the parts, and a sum doesn't depend on their order.
    count_by_parts(first, part, word)
    count_by_parts(second, part, word)
    permutation_sum(first, second, change => part(change).count_of(word))
  }
}

proof fn count_by_parts(changes: [Change], part: fn(Change) -> List<Word>, word: Word) {
  claim changes.flat_map(part).count_of(word) == changes.sum(change => part(change).count_of(word))
}
