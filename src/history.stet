// The changes that a phone has, and which of them another phone lacks.
//
// A phone only takes an author's changes in the order that they were made. So one count for each
// author says exactly what it has.
import ./record { Change }

// How many of each author's changes a phone has.
pub type Progress = Map<Text, Size>

// Consecutive changes by one author, who had made `start` others before them.
pub data Run { author: Text, start: Size, changes: List<Change> }

pub type History { pub readonly by_author: Map<Text, List<Change>> = Map() }
  claim every author, changes in @by_author {
    every change in changes { change.stamp.author == author }
  }

pub spec fn History.changes_by(self, author: Str) -> [Change] { @by_author.get(author) else [] }

pub spec fn History.has(self, change: Change) -> Bool {
  @changes_by(change.stamp.author).has(change)
}

// Each author's changes are the first of theirs in `whole`, with none skipped, repeated or moved.
pub spec fn History.is_start_of(self, whole: History) -> Bool {
  every author: Text { @changes_by(author).is_prefix_of(whole.changes_by(author)) }
}

spec fn Run.is_from(self, whole: History) -> Bool {
  changes = whole.changes_by(@author)
  end = @start + @changes.size
  end <= changes.size and @changes == changes[@start..end]
}

// Each run is a true copy of part of `whole`, and no author has two.
pub spec fn are_from(runs: [Run], whole: History) -> Bool {
  every at, run in runs {
    run.is_from(whole) and every earlier in 0..at { runs[earlier].author != run.author }
  }
}

pub fn History.new() -> History { History {} }

pub fn History.add(edit self, take change: Change) {
  claim every author: Text {
    @changes_by(author)
      == (old self).changes_by(author)
        + if author == (old change).stamp.author { [old change] } else { [] }
  }

  @by_author.get_or_insert(change.stamp.author, []).push(change)
}

pub fn History.count_by(self, author: Str) -> Size {
  if @by_author.get(author) is some(changes) { changes.size } else { 0 }
}

pub fn History.progress(self) -> Progress {
  Map.of(@by_author.keys(), author => (author, @count_by(author)))
}

// Returns the next changes that a phone with this progress needs, up to `limit` for each author.
pub fn History.runs_after(self, progress: Progress, limit: Size) -> List<Run> {
  claim are_from(result, self)

  var runs = List<Run>()
  for author, changes in @by_author {
    invariant every run in runs { not _rest.has(run.author) }

    start = progress.get(author) else 0
    if start < changes.size {
      runs.push(Run { author, start, changes: changes[start..].first_items(limit) })
    }
  }

  runs
}

// Returns the changes in the runs that come next.
pub fn History.unseen(self, runs: [Run]) -> List<Change> {
  claim every whole: History {
    if @is_start_of(whole) and are_from(runs, whole) {
      every author: Text {
        (@changes_by(author) + result.filter(each => each.stamp.author == author)).is_prefix_of(
          whole.changes_by(author)
        )
      }
    }
  }

  var changes = List<Change>()
  for at, run in runs {
    invariant every whole: History {
      if @is_start_of(whole) and are_from(runs, whole) {
        every author: Text {
          added = changes.filter(each => each.stamp.author == author)
          (@changes_by(author) + added).is_prefix_of(whole.changes_by(author))
            and (added.is_empty() or any earlier in 0..at { runs[earlier].author == author })
        }
      }
    }

    changes.extend(@unseen_in(run))
  }

  changes
}

// A run that would leave a gap has to be sent again.
fn History.unseen_in(self, run: Run) -> [Change] {
  claim every whole: History {
    if @is_start_of(whole) and run.is_from(whole) {
      (@changes_by(run.author) + result).is_prefix_of(whole.changes_by(run.author))
    }
  }

  claim every whole: History {
    if run.is_from(whole) {
      every change in result { change.stamp.author == run.author }
    }
  }

  seen = @count_by(run.author) - run.start
  if 0 <= seen <= run.changes.size { run.changes[seen..] } else { run.changes[..0] }
}

// What a phone sent stays true however late it arrives, since histories only grow.
pub proof fn late_runs_are_still_true(runs: [Run], sender: History, whole: History) {
  require are_from(runs, sender), sender.is_start_of(whole)
  claim are_from(runs, whole)
}
