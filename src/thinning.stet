// Chooses which of a run's files to retain within a budget.
//
// Recovering a discarded step means resuming from the nearest retained one before it, which costs
// the difference between their computing times. For a given limit on that cost, one pass finds the
// choice with the fewest bytes. A binary search then finds the lowest limit that fits the budget.
part thinning_rules

import ./history { ByteCount, Entry, is_valid, is_well_formed, max_number, Seconds }
import ./window { Window }

// `retains` has an item for each entry of the history.
pub data Plan { retains: List<Bool>, worst_seconds: Seconds }

pub data BudgetTooSmall { needed_bytes: Int }

pub fn plan(history: [Entry], budget: ByteCount) -> Plan {
  require is_valid(history)

  // A budget is refused only if no allowed choice fits it.
  claim if fails {
    every other: [Bool] { not fits(history, other, budget) }
  }

  claim if succeeds { fits(history, result.retains, budget) }
  claim if succeeds {
    recovers_within(history, result.retains, result.worst_seconds)
  }

  // No choice does better. That includes this one, so `worst_seconds` is exact.
  claim if succeeds and result.worst_seconds > 0 {
    every other: [Bool] {
      if fits(history, other, budget) {
        not recovers_within(history, other, result.worst_seconds - 1)
      }
    }
  }

  // No file is discarded that there was room for.
  claim if succeeds {
    every at in 0..history.size {
      if history[at].is_stored and not is_retained(result.retains, at) {
        bytes_of(history, result.retains) + history[at].bytes > budget
      }
    }
  }

  protected = List.filled_by(history.size, at => is_protected(history, at))
  needed_bytes = total_bytes(history, protected)
  if needed_bytes > budget { fail BudgetTooSmall { needed_bytes } }

  // `retains` always stays within `high`, and no choice stays within less than `low`.
  var retains = protected, low = 0, high = history.last()?.compute_seconds else 0
  while low < high {
    invariant fits(history, retains, budget) and recovers_within(history, retains, high)

    // When this meets `high`, it's the reason that the answer can't be bettered.
    invariant low == 0 or every other: [Bool] {
      if fits(history, other, budget) { not recovers_within(history, other, low - 1) }
    }

    limit = (low + high) / 2
    if smallest_within(history, budget, limit) is some(found) {
      retains = found
      high = limit
    } else {
      low = limit + 1
    }
  }

  fill_budget(history, budget, edit retains)
  Plan { retains, worst_seconds: high }
}

fn is_protected(history: [Entry], at: Size) -> Bool {
  at == 0 or at == history.size - 1 or history[at].is_pinned or history[at].is_branch_point
}

pub fn total_bytes(history: [Entry], retains: [Bool]) -> Int {
  claim result == bytes_of(history, retains)

  var total = 0
  for at, entry in history {
    if retains[at] { total += entry.bytes }
  }

  total
}

// Returns the choice with the fewest bytes in which no step costs more than `limit` to recover, or
// none if even that is over the budget.
fn smallest_within(history: [Entry], budget: ByteCount, limit: Seconds) -> List<Bool>? {
  proved require is_well_formed(history)
  claim if result is some(retains) {
    fits(history, retains, budget) and recovers_within(history, retains, limit)
  }

  claim if result is none {
    every other: [Bool] {
      if fits(history, other, budget) { not recovers_within(history, other, limit) }
    }
  }

  // `totals.values[i]` is the fewest bytes that retain entry i and serve all of those before it.
  // `sources[i]` is where entry i resumes from, in the smallest choice for the entries up to it.
  var totals = Window(), sources = List<Size>(), spent = 0, earliest: Size = 0
  for at, entry in history {
    invariant totals.values.size == at
      and sources.size == at
      and totals.start == earliest
      and earliest <= max(at - 1, 0)
    invariant every i in 0..at {
      sources[i] <= i and can_resume(history, sources[i], i, limit)
    }

    invariant every i in 0..at {
      totals.values[i]
        == least_before(totals.values, sources, i)
          + if history[i].is_stored { history[i].bytes } else { budget + 1 }
    }

    invariant every i in 0..at { totals.values[i] >= 0 }
    invariant spent == least_before(totals.values, sources, at) and 0 <= spent <= budget

    // `earliest` is the first entry that the latest one could resume from.
    invariant every i in earliest + 1..at { not always_stays(history, i) }
    invariant earliest == 0
      or always_stays(history, earliest)
      or history[at - 1].compute_seconds - history[earliest - 1].compute_seconds > limit

    // No choice that stays within the limit takes fewer bytes than the tables say.
    invariant every other: [Bool] {
      if is_allowed(history, other) and recovers_within(history, other, limit) {
        spent <= bytes_before(history, other, at) and every i in 0..at {
          if other[i] { totals.values[i] <= bytes_before(history, other, at) }
        }
      }
    }

    // A file that's gone can't be retained, so it's priced out of the budget.
    totals.push(spent + if entry.is_stored { entry.bytes } else { budget + 1 })
    if is_protected(history, at) { earliest = at }
    while entry.compute_seconds - history[earliest].compute_seconds > limit {
      invariant totals.start <= earliest <= at
      invariant earliest == 0
        or always_stays(history, earliest)
        or entry.compute_seconds - history[earliest - 1].compute_seconds > limit

      earliest += 1
    }

    source = totals.find_min_from(earliest)
    spent = totals.values[source]
    if spent > budget { return none }
    sources.push(source)
  }

  // Follow the sources back from the last entry.
  var retains = List.filled(history.size, false), end = history.size
  while end > 0 {
    invariant every i in 0..end { not retains[i] }
    invariant every i in end..history.size {
      if retains[i] { history[i].is_stored } else { not always_stays(history, i) }
    }

    invariant every i in end..history.size {
      any source in 0..=i {
        is_retained(retains, source)
          and history[i].compute_seconds - history[source].compute_seconds <= limit
      }
    }

    invariant bytes_of(history, retains) + least_before(totals.values, sources, end) == spent

    end = sources[end - 1]
    retain(history, edit retains, end)
  }

  retains
}

fn retain(history: [Entry], edit retains: List<Bool>, at: Size) {
  proved require retains.size == history.size and at < history.size and not retains[at]
  claim retains.size == history.size
  claim every i in 0..history.size { retains[i] == ((old retains)[i] or i == at) }
  claim bytes_of(history, retains) == bytes_of(history, old retains) + history[at].bytes

  retains[at] = true
}

// Discarding can't be undone, so this takes files back until no more fit. One pass is enough if
// they all have one size. Otherwise it may leave room, which the next spreads over the run again.
fn fill_budget(history: [Entry], budget: ByteCount, edit retains: List<Bool>) {
  proved require fits(history, retains, budget)
  claim fits(history, retains, budget)
  claim every i in 0..history.size {
    if (old retains)[i] { retains[i] }
  }

  claim every i in 0..history.size {
    if history[i].is_stored and not retains[i] {
      bytes_of(history, retains) + history[i].bytes > budget
    }
  }

  loop {
    room = budget - total_bytes(history, retains)
    candidates = List
      .filled_by(history.size, at => at)
      .filter(at => history[at].is_stored and not retains[at] and history[at].bytes <= room)
    if candidates.is_empty() { return }

    retain_evenly(history, candidates, room, edit retains)
  }
}

// Walks the candidates, and retains each one that leaves the room used up no faster than their
// bytes go by. Of n files of one size, with room for k, it skips at most n / (k + 1) in a row.
fn retain_evenly(history: [Entry], candidates: [Int], room: ByteCount, edit retains: List<Bool>) {
  proved require is_allowed(history, retains)
  proved require every i, at in candidates {
    0 <= at < history.size
      and history[at].is_stored
      and not retains[at]
      and every earlier in 0..i { candidates[earlier] < at }
  }

  claim is_allowed(history, retains)
  claim bytes_of(history, retains) <= bytes_of(history, old retains) + room
  claim every i in 0..history.size {
    if (old retains)[i] { retains[i] }
  }

  sizes = candidates.map(at => history[at].bytes)
  total = sizes.sum()

  // The pace is in whole files, and is (k + 1) / (n + 1), since k files leave k + 1 gaps.
  unit = max(sizes.min() else return, 1)
  (paced_room, paced_total) = ((room / unit + 1) * unit, total + unit)
  var passed = 0, spent = 0
  for at in candidates {
    bytes = history[at].bytes
    passed += bytes

    // The last may use all that's left, so a pass always retains something.
    is_due = passed == total or spent + bytes <= i128(paced_room) * passed / paced_total
    if is_due and spent + bytes <= room {
      retain(history, edit retains, at)
      spent += bytes
    }
  }
}
