// Chooses which of a run's files to retain within a budget.
//
// Recovering a discarded step means resuming from the nearest retained one before it, which costs
// the difference between their computing times. For a given limit on that cost, one pass finds the
// choice with the fewest bytes. A binary search then finds the lowest limit that fits the budget.
import ./history { ByteCount, Entry, is_valid, max_number, Seconds }
import ./window { Window }

// `retains` has an item for each entry of the history.
pub data Plan { retains: List<Bool>, worst_seconds: Seconds }

pub data BudgetTooSmall { needed_bytes: Int }

pub fn plan(history: [Entry], budget: ByteCount) -> Plan {
  require is_valid(history)

  protected = List.filled_by(history.size, at => is_protected(history, at))
  needed_bytes = total_bytes(history, protected)
  if needed_bytes > budget { fail BudgetTooSmall { needed_bytes } }

  // `retains` always stays within `high`, and no choice stays within less than `low`.
  var retains = protected, low = 0, high = history.last()?.compute_seconds else 0
  while low < high {
    limit = (low + high) / 2
    if smallest_within(history, budget, limit) is some(found) {
      retains = found
      high = limit
    } else {
      low = limit + 1
    }
  }

  fill_budget(history, budget, edit retains)
  Plan { retains, worst_seconds: high }
}

fn is_protected(history: [Entry], at: Size) -> Bool {
  at == 0 or at == history.size - 1 or history[at].is_pinned or history[at].is_branch_point
}

pub fn total_bytes(history: [Entry], retains: [Bool]) -> Int {
  var total = 0
  for at, entry in history {
    if retains[at] { total += entry.bytes }
  }

  total
}

// Returns the choice with the fewest bytes in which no step costs more than `limit` to recover, or
// none if even that is over the budget.
fn smallest_within(history: [Entry], budget: ByteCount, limit: Seconds) -> List<Bool>? {
  // `totals.values[i]` is the fewest bytes that retain entry i and serve all of those before it.
  // `sources[i]` is where entry i resumes from, in the smallest choice for the entries up to it.
  var totals = Window(), sources = List<Size>(), spent = 0, earliest: Size = 0
  for at, entry in history {
    // A file that's gone can't be retained, so it's priced out of the budget.
    totals.push(spent + if entry.is_stored { entry.bytes } else { budget + 1 })
    if is_protected(history, at) { earliest = at }
    while entry.compute_seconds - history[earliest].compute_seconds > limit { earliest += 1 }

    source = totals.find_min_from(earliest)
    spent = totals.values[source]
    if spent > budget { return none }
    sources.push(source)
  }

  var retains = List.filled(history.size, false), end = history.size
  while end > 0 {
    end = sources[end - 1]
    retains[end] = true
  }

  retains
}

// Discarding can't be undone, so this takes back each file that still fits. It goes over the run in
// ever finer strides, to spread them out.
fn fill_budget(history: [Entry], budget: ByteCount, edit retains: List<Bool>) {
  var room = budget - total_bytes(history, retains), stride = 1
  while 2 * stride < history.size { stride *= 2 }
  while stride >= 1 {
    for at in 0..history.size {
      entry = history[at]
      if at % stride == 0 and entry.is_stored and not retains[at] and entry.bytes <= room {
        retains[at] = true
        room -= entry.bytes
      }
    }

    stride /= 2
  }
}
