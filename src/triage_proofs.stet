// Lemmas for the proofs of triage's claims. None of this runs.
part of triage

// The order of the saves has no bearing on whether they only move words.
proof fn same_words_in_any_order(chapters: Chapters, given: [Save], sorted: [Save]) {
  require is_permutation(given, sorted)

  spec first = given.map(save => save.change)
  spec second = sorted.map(save => save.change)
  claim has_same_words(chapters, first) == has_same_words(chapters, second)

  joined_in_any_order(first, second, change => chapters.get(change.name)?.words else [])
  joined_in_any_order(first, second, change => change.prose?.words else [])
}

proof fn joined_in_any_order(first: [Change], second: [Change], part: fn(Change) -> List<Word>) {
  require is_permutation(first, second)
  claim is_permutation(first.flat_map(part), second.flat_map(part))

  prove every word in first.flat_map(part) + second.flat_map(part) {
    first.flat_map(part).count_of(word) == second.flat_map(part).count_of(word)
  } by {
    // Each count is a sum over the parts.
    count_by_parts(first, part, word)
    count_by_parts(second, part, word)

    // And a sum doesn't depend on their order.
    permutation_sum(first, second, change => part(change).count_of(word))
  }
}

proof fn count_by_parts(changes: [Change], part: fn(Change) -> List<Word>, word: Word) {
  claim changes.flat_map(part).count_of(word) == changes.sum(change => part(change).count_of(word))
}
