// Returns a history of one-byte files, which were saved after these computing times.
fn history_at(times: [Int]) -> List<Entry> {
  List.filled_by(times.size, at => Entry { step: at, compute_seconds: times[at], bytes: 1 })
}

fn retained_times(history: [Entry], budget: ByteCount) -> List<Int> {
  retains = plan(history, budget).retains
  history.filter(entry => retains[entry.step]).map(entry => entry.compute_seconds)
}

expect plan([], 0) == Plan { retains: [], worst_seconds: 0 }
expect retained_times(history_at([7]), 1) == [7]
expect retained_times(history_at([0, 10, 20, 30, 40, 50, 60]), 3) == [0, 30, 60]
expect plan(history_at([0, 10, 20, 30, 40, 50, 60]), 3).worst_seconds == 20
expect plan(history_at([0, 10, 20]), 1) fails BudgetTooSmall { needed_bytes: 2 }

// Files that took no time to compute are still retained while they fit, and are spread out.
expect plan(history_at([5, 5, 5, 5, 5]), 3).retains == [true, false, true, false, true]

test "two small files beat one large one in the middle" {
  var history = history_at([0, 30, 50, 70, 100])
  history[2].bytes = 2
  expect retained_times(history, 4) == [0, 30, 70, 100]
}

test "a step that was discarded earlier still counts" {
  var history = history_at([0, 40, 50, 95, 100])
  expect retained_times(history[..3] + [Entry { ..history[4], step: 3 }], 3) == [0, 40, 100]
  history[3].is_stored = false
  expect retained_times(history, 3) == [0, 50, 100]
}

test "the largest numbers don't overflow" {
  var history = history_at([0, 1, max_number - 1, max_number])
  history[1].bytes = max_number
  history[2].bytes = max_number - 2
  expect plan(history, max_number) == Plan { retains: [true, false, true, true], worst_seconds: 1 }
}

type Small = Int where 0 <= it <= 12
type Kind = plain | also_plain | discarded | pinned | branch_point
type Samples = List<(Small, Small, Kind)> where it.size <= 9

fn history_of(samples: [(Small, Small, Kind)]) -> List<Entry> {
  var history = List<Entry>(), compute_seconds = 0
  for step, (seconds, bytes, kind) in samples {
    compute_seconds += seconds
    history.push(Entry {
      step,
      compute_seconds,
      bytes,
      is_stored: kind is not :discarded or step == 0 or step == samples.size - 1,
      is_pinned: kind is :pinned,
      is_branch_point: kind is :branch_point,
    })
  }

  history
}

// Written from SPEC.md's words. Returns the bytes and the longest recomputation of a choice, or
// none if it leaves out a checkpoint that always stays, or has one that's gone.
fn model_judge(history: [Entry], retains: [Bool]) -> (Int, Int)? {
  var bytes = 0, longest = 0, resumes_at = 0
  for at, entry in history {
    if retains[at] {
      if not entry.is_stored { return none }
      bytes += entry.bytes
      resumes_at = entry.compute_seconds
    } else {
      if at == 0 or at + 1 == history.size or entry.is_pinned or entry.is_branch_point {
        return none
      }

      longest = max(longest, entry.compute_seconds - resumes_at)
    }
  }

  (bytes, longest)
}

test "it does as well as trying every choice, at every budget" (samples: Samples) {
  history = history_of(samples)
  choices = List.filled_by(
    1 << history.size,
    bits => List.filled_by(history.size, at => ((bits >> at) & 1) == 1),
  )
  outcomes = choices.filter_map(retains => model_judge(history, retains))
  for budget in 0..=history.sum(entry => entry.bytes) {
    best = outcomes
        .filter(((bytes, _)) => bytes <= budget)
        .map(((_, longest)) => longest)
        .min() else {
      needed = outcomes.map(((bytes, _)) => bytes).min()
      expect plan(history, budget) fails BudgetTooSmall { needed_bytes } and needed_bytes == needed
      continue
    }

    chosen = plan(history, budget)
    (bytes, longest) = model_judge(history, chosen.retains) else panic("the choice isn't allowed")
    expect bytes <= budget and longest == best and chosen.worst_seconds == best
    for at, entry in history {
      if entry.is_stored and not chosen.retains[at] { expect bytes + entry.bytes > budget }
    }
  }
}

// ## Spare room

// Checks README.md's bound on discards in a row, for a history whose files all have this size.
fn check_spread(history: [Entry], file_bytes: Int, budget: ByteCount) {
  require is_valid(history)

  chosen = plan(history, budget)
  smallest = smallest_within(history, budget, chosen.worst_seconds) else panic("the plan fits")
  left_out = history.filter(entry => entry.is_stored and not smallest[entry.step])
  room_for = (budget - total_bytes(history, smallest)) / file_bytes
  var in_a_row = 0
  for entry in left_out {
    in_a_row = if chosen.retains[entry.step] { 0 } else { in_a_row + 1 }
    if room_for >= 1 { expect in_a_row <= left_out.size.ceil_div(room_for) }
  }
}

test "files of one size are spread, however many are left out and however much room there is" {
  history = history_at(List.filled(each(2..=60), 0)).map(entry => Entry { ..entry, bytes: 7 })
  for budget in 14..=7 * history.size { check_spread(history, 7, budget) }
}

// Repeats a pattern, since a regular run is what a regular way of choosing may get wrong.
fn repeated<T: Copy>(pattern: [T], count: Size) -> List<T> {
  List.filled_by(count * pattern.size, at => pattern[at % pattern.size])
}

test "files of one size are spread in any run, at every budget" (pattern: Samples) {
  history = history_of(repeated(pattern, 12)).map(entry => Entry { ..entry, bytes: 3 })
  must_stay = history.count(entry => is_protected(history, entry.step))
  for budget in 3 * must_stay..=3 * history.size { check_spread(history, 3, budget) }
}

type Sizes = List<Small> where 1 <= it.size <= 9

test "with mixed sizes, each quarter of a run gets about a quarter of the room" (pattern: Sizes) {
  // One kind of run also has files that are too large for nearly all of these budgets.
  quarter = repeated(pattern.map(bytes => bytes + 1) + List.filled(each(0, 1), 9_000), 20)
  sizes = [0] + repeated(quarter, 4) + [0]
  history =
    List.filled_by(sizes.size, at => Entry { step: at, compute_seconds: 0, bytes: sizes[at] })
  for room in 0..=80 * pattern.sum(bytes => bytes + 1) by 37 {
    retains = plan(history, room).retains
    largest = sizes.filter(bytes => bytes <= room).max() else panic("the ends fit")
    for part in history[1..history.size - 1].chunks(quarter.size) {
      kept = part.filter(entry => retains[entry.step]).sum(entry => entry.bytes)
      expect (kept - room / 4).abs() <= 2 * largest
    }
  }
}

test "files are spread evenly even if they grow or shrink partway through the run" {
  (early, late) = each((10, 100), (100, 10))
  history = history_at(List.filled(102, 0))
    .map(entry => Entry { ..entry, bytes: if entry.step <= 50 { early } else { late } })

  // Beyond the ends, that's room for a tenth of the bytes.
  retains = plan(history, 110 + 550).retains
  for first in 0..=92 { expect retains[first..first + 10].has(true) }
}
