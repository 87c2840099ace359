// SPEC.md's rules for thinning, in the terms that thinning.stet's claims use. A choice of files is
// a list that says for each entry of the history whether it's retained.
part of thinning

pub spec fn always_stays(history: [Entry], at: Int) -> Bool {
  history.get(at) is some(entry)
    and (at == 0 or at + 1 == history.size or entry.is_pinned or entry.is_branch_point)
}

pub spec fn is_retained(retains: [Bool], at: Int) -> Bool { retains.get(at) == true }

// It has every checkpoint that always stays, and none whose file is already gone.
spec fn is_allowed(history: [Entry], retains: [Bool]) -> Bool {
  retains.size == history.size and every at in 0..history.size {
    if retains[at] { history[at].is_stored } else { not always_stays(history, at) }
  }
}

// The size of the retained files among the first `count` entries.
pub spec fn bytes_before(history: [Entry], retains: [Bool], count: Int) -> Int {
  claim result >= 0

  if count <= 0 or count > history.size { return 0 }
  bytes_before(history, retains, count - 1)
    + if is_retained(retains, count - 1) { history[count - 1].bytes } else { 0 }
}

pub spec fn bytes_of(history: [Entry], retains: [Bool]) -> Int {
  bytes_before(history, retains, history.size)
}

pub spec fn fits(history: [Entry], retains: [Bool], budget: Int) -> Bool {
  is_allowed(history, retains) and bytes_of(history, retains) <= budget
}

// Every step, retained or not, is at most `limit` seconds of computing past a retained one.
pub spec fn recovers_within(history: [Entry], retains: [Bool], limit: Int) -> Bool {
  every at in 0..history.size {
    any source in 0..=at {
      is_retained(retains, source)
        and history[at].compute_seconds - history[source].compute_seconds <= limit
    }
  }
}

// The step at `at` may resume from `source`, with nothing retained in between.
spec fn can_resume(history: [Entry], source: Int, at: Int, limit: Int) -> Bool {
  0 <= source <= at < history.size
    and history[source].is_stored
    and history[at].compute_seconds - history[source].compute_seconds <= limit
    and every i in source + 1..at + 1 { not always_stays(history, i) }
}

// The fewest bytes that serve the first `count` entries, by the tables of `smallest_within`.
spec fn least_before(totals: [Int], sources: [Size], count: Int) -> Int {
  source = sources.get(count - 1) else return 0
  totals.get(source) else 0
}
