// Where words were lately deleted. With autosave, old wording often goes in several saves, and the
// new comes in several more.
import ./excerpts { Cutting, Excerpt }
import ./windows { sentence_size }
import ./words { Word }

// A spot is known by the words on either side of it. Deleting or typing there changes one side.
data Edge { chapter: Text, words: List<Word>, is_lead: Bool }

fn edges_of(excerpt: Excerpt) -> [Edge; 2] {
  chapter = excerpt.chapter
  [
    Edge { chapter, words: excerpt.lead(), is_lead: true },
    Edge { chapter, words: excerpt.trail(), is_lead: false },
  ]
}

// `latest` has the last cutting at each edge, and `previous` the one before each at the same spot.
pub type Gaps { latest: Map<Edge, Size> = Map(), previous: Map<Size, Size> = Map() }

pub fn Gaps.new(cuttings: [Cutting], now: Moment) -> Gaps {
  var gaps = Gaps {}
  for id, cutting in cuttings {
    if not cutting.is_recent(now) or cutting.missing + cutting.replaced + cutting.spare == 0 {
      continue
    }

    if gaps.latest_at(cutting.excerpt) is some(earlier) { gaps.previous[id] = earlier }
    for edge in edges_of(cutting.excerpt) { gaps.latest[edge] = id }
  }

  gaps
}

fn Gaps.latest_at(self, excerpt: Excerpt) -> Size? {
  edges_of(excerpt).filter_map(edge => @latest.get(edge)).max()
}

// Returns the cuttings that were made where some text has been added, with the newest first. There
// are enough for a sentence that went a word at a time.
pub fn Gaps.at(self, added: Excerpt) -> List<Size> {
  var ids = List<Size>(), next = @latest_at(added)
  while ids.size < sentence_size and next is some(id) {
    ids.push(id)
    next = @previous.get(id)
  }

  ids
}
