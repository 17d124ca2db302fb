// Moves within the hour, which the matcher pairs word for word. Either half may be saved first.
part of tracer

// Finds the whole lines and the scenes that were cut in this save or lately, whatever they're
// among.
fn Tracer.find_moves(edit self) {
  @matcher.link_lines()
  @matcher.link_short_lines(@earlier.size)
  @matcher.link_neighbors()
  additions = @additions
  @scenes = @matcher.link_scenes(
    link => link.cutting != additions[link.arrival].replaces,
    scene => {
      scene.unchanged() >= copy_size or 2 * scene.unchanged() > scene.now.size()
    },
  )

  @scenes.append(@matcher.link_passed_edits(@earlier.size))
  for link in copy @matcher.links {
    // A long line whose cut has been partly explained is left to be found as a passage.
    if link.was.size() >= passage_size and @absent(link.cutting) < link.was.size() { continue }
    count = @bring_back(link.cutting, link.was.size(), link.arrival, link.was)
    @origins[link.arrival][link.now.start..link.now.start + count].fill(:link(link.cutting))
  }
}

// Counts the changed words of those scenes, unless they've turned out to come from somewhere.
fn Tracer.find_touch_ups(edit self) {
  for scene in copy @scenes {
    for spot in scene.spots {
      changed = positions(spot.now).filter(at => @origins[scene.arrival][at] is :unknown)
      replaced = @replace_in(scene.cutting, spot.was, changed.size)
      for done, at in changed.first_items(spot.was.sum(span => span.size())) {
        word = Span { start: at, end: at + 1 }
        if done < replaced {
          @count_revision(scene.arrival, word, :revision(scene.cutting))
        } else {
          @reword_spares(scene.arrival, word, scene.cutting)
        }
      }
    }
  }
}

fn positions(spans: [Span]) -> List<Size> {
  spans.flat_map(span => List.filled_by(span.size(), offset => span.start + offset))
}

// Counts up to `most` of these words of a cutting as replaced, and returns how many that was.
fn Tracer.replace_in(edit self, id: Size, spans: [Span], most: Size) -> Size {
  claim result <= spans.sum(span => span.end - span.start)
  claim unexplained(self) == unexplained(old self) - (if id >= @earlier.size { result } else { 0 })

  var count = 0
  for span in spans {
    size = min(min(span.size(), most - count), @missing[id])
    count += @set_aside(id, Span { ..span, end: span.start + size }, :replaced)
  }

  count
}

// Explains these words of a cutting, and returns how many of them were still missing.
fn Tracer.set_aside(edit self, id: Size, span: Span, fate: Fate) -> Size {
  @matcher.set_aside(id, span)
  @account_for(id, span.size(), fate, span)
}

// Finds the removed text that was lately added somewhere else, and counts that addition again.
fn Tracer.find_originals(edit self, edit recent: Recent) {
  // Each word that it takes out of the fresh count accounts for one that this save deleted.
  claim taken(recent) <= taken(old recent) + unexplained(old self)

  // A mere copy mustn't take an original away from a paste that's still counted as writing.
  for has_new in [true, false] { @find_originals_of(edit recent, has_new) }
  @cut_after_all(recent.pass_on_revisions())
}

fn Tracer.find_originals_of(edit self, edit recent: Recent, has_new: Bool) {
  claim taken(recent) + unexplained(self) <= taken(old recent) + unexplained(old self)

  (links, scenes) = @match_originals(recent, has_new)
  for link in links.sorted_by(link => link.now.size() < line_size) {
    if recent.is_by_chance(link) { continue }
    for (part, role) in recent.by_role(link) {
      match role {
        :original => @move(edit recent, part)
        :abandoned(id) => @reword_copy(edit recent, part, id)
        :redundant => _ = @set_aside(part.cutting, part.was, :moved)
        :last => {}
      }
    }
  }

  for scene in scenes {
    for spot in scene.spots { @revise_spot(edit recent, scene, spot) }
  }

  for link in links { recent.free_overrun(link) }
}

fn Tracer.revise_spot(edit self, edit recent: Recent, scene: Scene, spot: Spot) {
  require scene.cutting >= @earlier.size
  claim taken(recent) + unexplained(self) <= taken(old recent) + unexplained(old self)

  if not recent.may_revise(scene, spot) { return }
  changed = recent.new_among(scene.arrival, positions(spot.now))
  count = @replace_in(scene.cutting, spot.was, changed.size)
  recent.correct(scene.arrival, changed[..count], :revision(scene.cutting), scene.cutting, spot.was)
  for at in changed[count..] { recent.count_as_fresh(scene.arrival, at) }
}

// Takes back one replaced word for each time that its cutting is given.
pub fn Tracer.cut_after_all(edit self, ids: [Size]) {
  for id in ids {
    @findings.push(Finding { cutting: id, count: 1, fate: :cut_after_all })
    @missing[id] += 1
    if @replaced[id] > 0 { @replaced[id] -= 1 }
  }
}

// What's left of these cuttings is known to be somewhere else.
fn Tracer.move_out(edit self, ids: [Size]) {
  for id in ids { _ = @set_aside(id, @cutting(id).excerpt.core, :moved) }
}

fn Tracer.move(edit self, edit recent: Recent, link: Link) {
  require link.cutting >= @earlier.size
  proved require all_stood_before(recent, link.cutting, link.was, link.arrival)
  claim taken(recent) + unexplained(self) <= taken(old recent) + unexplained(old self)

  count = @set_aside(link.cutting, link.was, :moved)
  recent.correct(link.arrival, positions([link.now])[..count], :moved, link.cutting, [link.was])
}

// This part of the copy has since gone into the cutting `id`, so now the words are really cut. If
// they were a sentence or so, what was written in their place revises them.
fn Tracer.reword_copy(edit self, edit recent: Recent, link: Link, id: Size) {
  require link.cutting >= @earlier.size
  claim taken(recent) + unexplained(self) <= taken(old recent) + unexplained(old self)

  gone = copy @cutting(id)
  if gone.excerpt.core.size() > sentence_size { return }
  (number, typed) = recent.new_in_place_of(link, gone) else return
  count = @replace_in(link.cutting, [link.was], typed.size)
  recent.correct(number, typed[..count], :revision(link.cutting), link.cutting, [link.was])
}

fn Tracer.match_originals(self, recent: Recent, has_new: Bool) -> (List<Link>, List<Scene>) {
  var cut = Map<Size, Side>()
  for id in @earlier.size..@missing.size {
    if @missing[id] >= line_size { cut[id] = @matcher.cutting(id) }
  }

  if cut.is_empty() { return ([], []) }
  var originals = Matcher(cut, recent.sides(has_new))
  originals.link_pasted_lines(
    (number, line) => recent.stands(number, line),
    link => recent.is_older(link),
  )
  originals.link_pasted_scraps(link => recent.is_original(link))
  originals.link_neighbors()

  scenes = originals.link_scenes(
    link => recent.is_original(link),
    scene => {
      // A shorter one may be a stock phrase, unless there's little else in its addition and old
      // lines.
      if scene.unchanged() >= copy_size { return true }
      old_lines = @cutting(scene.cutting).excerpt.lines_around(scene.was)
      matcher.is_close(scene.unchanged(), old_lines.size(), recent.size_of(scene.arrival))
    },
  )

  (copy originals.links, scenes)
}

// Returns where the linked words of the cuttings now are.
pub fn Tracer.arrivals(self) -> Shifts {
  var shifts: Shifts = Map()
  for link in @matcher.links {
    place = @additions[link.arrival].place_of(link.now)
    shifts.get_or_insert(:cutting(link.cutting), []).push(Piece { span: link.was, place })
  }

  for _, edit pieces in shifts { pieces.sort_by(piece => piece.span.start) }
  shifts
}

// Returns the additions that a later save may show to have been pasted. It tries the last one
// first, so those that have no copied words go there, and next the one that has the most.
pub fn Tracer.writings(self, save: Size) -> List<Writing> {
  claim every writing in result { writing.save == save and writing.at == @now }

  var moved = Map<Size, List<Span>>(), found = List<Writing>()
  for link in @matcher.links {
    if @is_move(link.cutting, @additions[link.arrival].excerpt) {
      moved.get_or_insert(link.arrival, []).push(link.now)
    }
  }

  for number, addition in @additions {
    excerpt = addition.excerpt
    pieces = Side(excerpt, moved.get(number) else [])
      .free_runs()
      .map(span => Piece { span, place: addition.place_of(span) })
    counts = @counts[number] + @untraced(number).map(span => Count { span, counted: :fresh })
    if pieces.is_empty() and counts.is_empty() { continue }
    found.push(Writing { excerpt, at: @now, save, counts, pieces })
  }

  found.sort_by(writing => (writing.copied() == 0, writing.copied()))
  found
}
