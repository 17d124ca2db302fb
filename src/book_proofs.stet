// Terms for the proofs of the book's claims. None of this runs.
part of book

spec fn were_moved_on(day: Int, findings: [Finding], cuttings: [Cutting]) -> Bool {
  every finding in findings {
    finding.fate is :moved
      and (finding.cutting >= cuttings.size or cuttings[finding.cutting].day == day)
  }
}

// Apart from what's moved, the days are the same but for `count` fewer words cut on the last.
spec fn has_less_cut(before: [Day], after: [Day], count: Int) -> Bool {
  after.size == before.size and every at, day in after {
    (was, now) = (before[at].tally, day.tally)
    (now.fresh, now.revised, now.restored) == (was.fresh, was.revised, was.restored)
      and now.replaced == was.replaced
      and now.cut == was.cut - (if at == after.size - 1 { count } else { 0 })
  }
}

spec fn have_same_fresh(before: [Day], after: [Day]) -> Bool {
  after.size == before.size and every at, day in after { day.tally.fresh == before[at].tally.fresh }
}

// No day has fewer fresh words, unless one of its writings was counted again.
spec fn keep_fresh(before: [Day], after: [Day], recounts: [Recount], written: [Writing]) -> Bool {
  after.size >= before.size and every at, day in before {
    after[at].tally.fresh >= day.tally.fresh or any recount in recounts {
      recount.writing < written.size and written[recount.writing].day == at
    }
  }
}
