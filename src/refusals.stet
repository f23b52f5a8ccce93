// Remembers the attempts to merge that took long and were refused. The same two groups meet over
// each array that they share, and usually nothing between them has changed since.

import ./reads { Leader }

// The ranks of a stretch's first and last groups.
pub data Ranks { first: u32, last: u32 }

// A stretch's peak as it is, and the lowest that it could have after the merge.
pub data Peaks { present: Int, merged: Int }

pub type Refusal =
  | obstacle(Leader)  // This step has to run between them, until it's merged with one of them.
  | over_budget(Peaks)

type Entry { refusal: Refusal, ranks: Ranks, changes_before: Int }

// Peaks are forgotten after this many changes, wherever those were.
const memory = 8

pub type Refusals {
  entries: Map<(Leader, Leader), Entry>,
  change_count: Int,
  latest_changes: [Ranks; memory],
}

pub fn Refusals.new() -> Refusals {
  Refusals {
    entries: Map(),
    change_count: 0,
    latest_changes: [Ranks { first: 0, last: 0 }; memory],
  }
}

// Call this after a merge, and after bundling, which leads to the groups being ranked anew.
pub fn Refusals.note_change(edit self, ranks: Ranks) {
  @latest_changes[@change_count % memory] = ranks
  @change_count += 1
}

pub fn Refusals.add(edit self, a: Leader, b: Leader, ranks: Ranks, refusal: Refusal) {
  @entries[(min(a, b), max(a, b))] = Entry { refusal, ranks, changes_before: @change_count }
}

pub fn Refusals.get(self, a: Leader, b: Leader) -> Refusal? {
  entry = try @entries.get((min(a, b), max(a, b)))
  if entry.refusal is :over_budget(_) {
    if @change_count - entry.changes_before > memory { return none }
    for change in entry.changes_before..@change_count {
      ranks = @latest_changes[change % memory]
      if ranks.first <= entry.ranks.last and entry.ranks.first <= ranks.last { return none }
    }
  }

  entry.refusal
}
