// How each word of a recent writing is counted, while a save counts some of them again. Nothing
// else can change an earlier fresh figure, so each method says how much it may lower it.
import ./align { Span }
import ./ledger { Tally }
import ./writings { Count, Counted, Writing }

// `was` is what the words came to before the save. `displaced` has a cutting for each word that has
// stopped being a revision of it.
pub type Sheet {
  pub readonly save: Size,
  pub readonly was: Tally,
  pub readonly words: List<Counted?>,
  pub readonly displaced: List<Size> = [],
}

// How many fewer words are fresh, once the displaced revisions have been passed on.
pub spec fn loss(sheet: Sheet) -> Int {
  sheet.was.fresh - sheet.words.count(word => word is some(:fresh)) + sheet.displaced.size
}

pub fn Sheet.new(writing: Writing) -> Sheet {
  claim loss(result) == 0 and result.save == writing.save

  var words = List<Counted?>.filled(writing.excerpt.words.size, none)
  for count in writing.counts { words[count.span.start..count.span.end].fill(count.counted) }
  Sheet { save: writing.save, was: tally_of(words), words }
}

pub fn Sheet.now(self) -> Tally {
  claim @was.fresh - result.fresh <= loss(self)

  tally_of(@words)
}

fn tally_of(words: [Counted?]) -> Tally {
  claim result.fresh == words.count(word => word is some(:fresh))

  var tally = Tally {}
  for word in words {
    match word else continue {
      :fresh => tally.fresh += 1
      :revision(_) | :touch_up => tally.revised += 1
      :copied | :discarded(_) | :moved | :superseded => tally.moved_in += 1
      :restored => tally.restored += 1
    }
  }

  tally
}

pub fn Sheet.counts(self) -> List<Count> {
  var counts = List<Count>(), start = 0
  for run in @words.chunks_by(counted => counted) {
    span = Span { start, end: start + run.size }
    if run[0] is some(counted) { counts.push(Count { span, counted }) }
    start = span.end
  }

  counts
}

pub fn Sheet.count_as(edit self, at: Size, counted: Counted) {
  claim loss(self) <= loss(old self) + Int(counted is not :fresh)

  if replace(edit @words[at], counted) is some(:revision(id)) { @displaced.push(id) }
}

// The copied words in this span have gone into a cutting.
pub fn Sheet.discard(edit self, span: Span, cutting: Size) {
  claim loss(self) == loss(old self)

  for at in span.start..span.end {
    if @words[at] is some(:copied) { @words[at] = :discarded(cutting) }
  }
}

// What a pasted word seemed to revise was really revised by a fresh word beside it, or else cut.
// Returns the cutting of each word that was cut.
pub fn Sheet.pass_on_revisions(edit self) -> List<Size> {
  claim loss(self) <= loss(old self)

  var cut = List<Size>()
  for at, id in replace(edit @displaced, []) {
    invariant @displaced.is_empty() and loss(self) + (old @displaced).size - at <= loss(old self)

    if @words.find(:fresh) is some(first) { @words[first] = :revision(id) } else { cut.push(id) }
  }

  cut
}
