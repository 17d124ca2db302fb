type Small = u32 where it < 3

test "two windows have the same hash just when they have the same words" (
  text: List<Small>,
  size: WindowSize,
) {
  all_words = text.map(word => u32(word))
  all = hashes(all_words, size)
  expect all.size == max(text.size - size + 1, 0)
  for i in 0..all.size {
    for j in 0..i {
      expect (all[i] == all[j]) == (all_words[i..i + size] == all_words[j..j + size])
    }
  }
}
