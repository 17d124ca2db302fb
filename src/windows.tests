type Small = u32 where it < 3

test "two windows have the same hash just when they have the same words" (
  text: List<Small>,
  size: WindowSize,
) {
  all_words = text.map(word => u32(word))
  all = hashes(all_words, size)
  expect all.size == max(text.size - size + 1, 0)
  for i in 0..all.size {
    for j in 0..i {
      expect (all[i] == all[j]) == (all_words[i..i + size] == all_words[j..j + size])
    }
  }
}

test "a search finds what comparing every pair of windows does" (
  small_text: List<Small>,
  small_sources: List<List<Small>>,
) {
  size = each(1, 3)
  text = small_text.map(word => u32(word))
  sources = small_sources.map(source => source.map(word => u32(word)))
  var search = Search(size)
  search.add([7, 7, 7])
  search.add(text)
  for number, source in sources { search.look_in(source, number) }

  expected: List<Size?> = List.filled_by(text.size, at => sources.find_where(source => {
    any i in max(at - size + 1, 0)..min(at, text.size - size) + 1 {
      any j in 0..source.size - size + 1 { text[i..i + size] == source[j..j + size] }
    }
  }))

  expect search.sources(1) == expected

  search.start_over()
  expect search.sources(1).all(source => source is none)
}

type Bit = u32 where it < 2

test "the texts that are mostly kept are those that comparing each pair finds" (
  small_texts: List<List<Bit>>,
  small_others: List<List<Bit>>,
) {
  texts = small_texts.map(text => text.map(word => u32(word)))
  others = small_others.map(text => text.map(word => u32(word)))
  var expected = List<Overlap>()
  for number, text in texts {
    for other, source in others {
      size = shared_size(text, source, 5)
      if 2 * size > text.size { expected.push(Overlap { text: number, other, size }) }
    }
  }

  expect mostly_kept(texts.map(text => text[..]), others.map(text => text[..]))
    == expected.sorted_by(overlap => -overlap.size)
}
