// Chapters whose words go whole to another name.
import time
import ./batches { Change, Chapters }
import ./words { Word }

// The positions of the changes whose old version went whole to another name, each with the position
// of that one, and of those whose new version came that way. A change can be both, as when chapters
// are renumbered.
pub data Renames { sources: Map<Int, Int> = Map(), targets: Set<Int> = Set() }

pub fn Renames.new(chapters: Chapters, changes: [Change]) -> Renames {
  var old_versions = Map<[Word], List<Int>>(), renames = Renames {}
  for at, change in changes {
    if chapters.get(change.name) is some(prose) {
      old_versions.get_or_insert(prose.words, []).push(at)
    }
  }

  for at, change in changes {
    prose = change.prose else continue
    edit candidates = old_versions.get(prose.words) else continue
    source = candidates.pop() else continue
    renames.sources[source] = at
    renames.targets.add(at)
  }

  renames
}

// Returns the files that have the words of one that was deleted, or renumbered. A new file only
// gets those that no other has.
pub fn new_names(chapters: Chapters, changes: [Change]) -> Set<Text> {
  ordered = changes.sorted_by(change => not chapters.has(change.name))
  renames = Renames(chapters, ordered)
  Set.of(renames.sources.filter_map((source, target) => {
    is_vacated = ordered[source].prose is none or renames.targets.has(source)
    if is_vacated { some(ordered[target].name) } else { none }
  }))
}

// `dates` has the day of each change. A file was renamed by the time that its old name had other
// words, and so was each one that was renumbered to make room for it.
pub fn Renames.bring_forward(self, edit dates: List<time.Date>) {
  for first in @sources.keys().sorted_by(at => dates[at]) {
    var at = first
    while @sources.get(at) is some(next) and dates[next] > dates[at] {
      dates[next] = dates[at]
      at = next
    }
  }
}
