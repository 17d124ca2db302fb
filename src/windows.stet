// Recognizes text by its windows, which are all its runs of a fixed number of words.
import ./words { Word }

// Text that shares this many words in a row with other text is taken to be the same passage.
pub const passage_size = 10

pub type WindowSize = Int where 1 <= it <= passage_size

const base: u64 = 0x9e37_79b9_7f4a_7c15

// Calls `visit` with the hash of each window in turn.
inline fn each_hash(text: [Word], size: WindowSize, visit: fn(u64)) {
  var hash: u64 = 0, weight_of_leaver: u64 = 1
  for _ in 0..=size { weight_of_leaver = weight_of_leaver *% base }
  for at, word in text {
    hash = (hash +% u64(word)) *% base
    if at >= size { hash = hash -% u64(text[at - size]) *% weight_of_leaver }
    if at + 1 >= size { visit(hash) }
  }
}

pub fn hashes(text: [Word], size: WindowSize) -> List<u64> {
  var all = List<u64>()
  each_hash(text, size, hash => all.push(hash))
  all
}
