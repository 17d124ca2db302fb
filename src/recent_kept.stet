// The old file that's kept beside a version. For an hour, either can stand for the chapter.
part of recent

// A file has been kept as a chapter was before this count, so it has what was lately written there.
pub fn Recent.keep(edit self, file: Str, chapter: Str) {
  for number in @pieces.keys() {
    if @written[number].save == @save { continue }
    there = @written[number].pieces.filter(piece => piece.place.holder == :chapter(chapter))
    @pieces[number].append(there.map(piece => Piece {
      ..piece,
      place: Place { ..piece.place, holder: :chapter(file) },
    }))
  }
}

// Whichever of the two files is `deleted` is taken to be the copy. What's only cut from the old one
// stood there all along, but has already been compared with the version.
fn Recent.note_kept(edit self, number: Size, deleted: Set<Size>) {
  save = @written[number].save
  for piece in copy @pieces[number] {
    :cutting(id) = piece.place.holder else continue
    @compared.add((id, save))
    if deleted.has(id) {
      @arrived.get_or_insert(id, []).push((piece.span_there(), save))
    }
  }

  if not @pieces[number].any(piece => piece.place.holder is :chapter(_)) { return }
  for twin in copy @twins[number] {
    if twin.place.holder is :cutting(id) and deleted.has(id) {
      @arrived.get_or_insert(id, []).push((twin.span_there(), save))
    }
  }
}

// Returns the words of each cutting that one of the two files has lost and the other still has. So
// too for those that the version has replaced, while the text beside them stands.
pub fn Recent.still_kept(self) -> Map<Size, List<Span>> {
  var found = Map<Size, List<Span>>()
  for number, twins in @twins {
    if not @written[number].is_kept { continue }
    standing = twins.filter(twin => twin.place.holder is :chapter(_)).map(twin => twin.span)
    replaced =
      @counts(number).filter(count => count.counted is :superseded).map(count => count.span)
    revised =
      align.merged(standing + replaced).filter(span => standing.any(part => part.overlap(span) > 0))
    add_cut_parts(edit found, @pieces[number] + twins, @standing[number] + revised)
  }

  found
}
