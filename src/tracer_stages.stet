// The tracer's steps, in the order that they have to run. Each only explains words that the earlier
// ones have left, so the surest evidence comes first.
part of tracer

// Pairs the lines and scenes that were moved. `mere_copies` are the cuttings of deleted files that
// nothing came from. They go first, or they'd be paired in place of what their twins have lost.
pub fn Tracer.trace_moves(edit self, mere_copies: [Size]) {
  @move_out(mere_copies)
  @find_moves()
}

// Finds where the other added words came from. `chapters` are as they were before the save, and
// `hidden` has the words that this count has already added to them.
pub fn Tracer.trace_added(edit self, chapters: Map<Text, Prose>, hidden: Map<Text, List<Span>>) {
  // Short text is matched whole before any window can take some of it, or take it for a copy.
  @find_short_twins(chapters)
  @find_whole_scraps()
  @find_old_lines()

  @find_passages(chapters, hidden)
  @find_whole_scraps()  // Again, for those that were pasted beside a passage.

  // A scene's changed words are only revision if none of those steps knew them.
  @find_touch_ups()
}

// Finds where the other removed words went. `extra_copies` are the cuttings of all the deleted
// files that were extra copies of a chapter. `chapters` are as they are after the save.
pub fn Tracer.trace_removed(
  edit self,
  extra_copies: [Size],
  chapters: Map<Text, read Prose>,
  edit recent: Recent,
) {
  claim taken(recent) <= taken(old recent) + unexplained(old self)

  // A paste that's in one of those files is about to be moved out, so its original can't be.
  recent.discard(Set.of(extra_copies))

  // An original only corrects its paste while its words are missing, so nothing is moved out yet.
  @find_originals(edit recent)
  @move_out(extra_copies)
  @find_survivors(chapters)
}

// Explains what it can of the words that are left on both sides, by weaker evidence. `chapters` are
// as they are after the save.
pub fn Tracer.trace_leftovers(edit self, chapters: Map<Text, read Prose>, edit recent: Recent) {
  claim taken(recent) <= taken(old recent)

  @find_lines()
  @find_old_lines()  // Again, for those whose neighbors looked new until now.

  // Spare words are some of those that were moved out, and a revision can take their place.
  @find_spares(chapters)
  @find_revisions()

  // A short line that was reworded is replaced, even if its twin stands. So this comes after.
  @find_twins(recent)

  // Now it's known which pastes were moved out, and a later save mustn't move their originals too.
  recent.discard(@moved_out())
}
