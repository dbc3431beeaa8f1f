// The changes that a phone has, and which of them another phone lacks.
//
// A phone only takes an author's changes in the order that they were made. So one count for each
// author says exactly what it has.
import ./record { Change }

// How many of each author's changes a phone has.
pub type Progress = Map<Text, Size>

// Consecutive changes by one author, who had made `start` others before them.
pub data Run { author: Text, start: Size, changes: List<Change> }

pub type History { pub readonly by_author: Map<Text, List<Change>> = Map() }

pub spec fn History.changes_by(self, author: Str) -> [Change] { @by_author.get(author) else [] }

pub spec fn History.has(self, change: Change) -> Bool {
  @changes_by(change.stamp.author).has(change)
}

pub fn History.new() -> History { History {} }

pub fn History.add(edit self, take change: Change) {
  claim every author: Text {
    @changes_by(author)
      == (old self).changes_by(author)
        + if author == (old change).stamp.author { [old change] } else { [] }
  }

  @by_author.get_or_insert(change.stamp.author, []).push(change)
}

pub fn History.count_by(self, author: Str) -> Size {
  if @by_author.get(author) is some(changes) { changes.size } else { 0 }
}

pub fn History.progress(self) -> Progress {
  Map.of(@by_author.keys(), author => (author, @count_by(author)))
}

// Returns the next changes that a phone with this progress needs, up to `limit` for each author.
pub fn History.runs_after(self, progress: Progress, limit: Size) -> List<Run> {
  var runs = List<Run>()
  for author, changes in @by_author {
    start = progress.get(author) else 0
    if start < changes.size {
      runs.push(Run { author, start, changes: changes[start..].first_items(limit) })
    }
  }

  runs
}

// Returns the part of a run that comes next. A run that would leave a gap has to be sent again.
pub fn History.unseen(self, run: Run) -> [Change] {
  seen = @count_by(run.author) - run.start
  if 0 <= seen <= run.changes.size { run.changes[seen..] } else { run.changes[..0] }
}
