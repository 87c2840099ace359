// A run's history: its checkpoints in order of step, as plain numbers.

// Every JSON reader keeps a number of this size exact.
pub const max_number = 1_000_000_000_000_000

pub type Step = Int where 0 <= it <= max_number
pub type Seconds = Int where 0 <= it <= max_number
pub type ByteCount = Int where 0 <= it <= max_number

// A step that was uploaded. It stays in its run's history once its file is discarded, since later
// thinnings have to keep it cheap to recover too.
pub data Entry {
  step: Step,
  compute_seconds: Seconds,
  bytes: ByteCount,
  is_stored: Bool = true,
  is_pinned: Bool = false,
  is_branch_point: Bool = false,
} where is_stored or not (is_pinned or is_branch_point)

// An upload counts as pinned while room is made for it, so that it can't displace itself.
pub fn upload_entry(step: Step, compute_seconds: Seconds, bytes: ByteCount) -> Entry {
  // The code and its claims both call this, so they'd share a mistake in it.
  claim (result.step, result.compute_seconds, result.bytes) == (step, compute_seconds, bytes)

  Entry { step, compute_seconds, bytes, is_pinned: true }
}

pub spec fn is_ascending(steps: [Step]) -> Bool {
  every later in 0..steps.size {
    every earlier in 0..later { steps[earlier] < steps[later] }
  }
}

pub spec fn has_ascending_steps(history: [Entry]) -> Bool {
  every later in 0..history.size {
    every earlier in 0..later { history[earlier].step < history[later].step }
  }
}

// Steps go up, computing time never goes back, and the first and last steps have their files.
pub spec fn is_well_formed(history: [Entry]) -> Bool {
  (history.size == 0 or (history[0].is_stored and history[history.size - 1].is_stored))
    and every later in 0..history.size {
      every earlier in 0..later {
        history[earlier].step < history[later].step
          and history[earlier].compute_seconds <= history[later].compute_seconds
      }
    }
}

pub fn is_valid(history: [Entry]) -> Bool {
  claim result == is_well_formed(history)

  if history.first()?.is_stored == false or history.last()?.is_stored == false { return false }
  for at in 1..history.size {
    (earlier, later) = (history[at - 1], history[at])
    if earlier.step >= later.step or earlier.compute_seconds > later.compute_seconds {
      return false
    }
  }

  true
}

// Returns the history with this entry added, or in place of the one for its step.
pub fn with_entry(take history: List<Entry>, added: Entry) -> List<Entry> {
  proved require has_ascending_steps(history)
  claim has_ascending_steps(result) and result.has(added)
  claim every entry in result {
    entry == added or (entry.step != added.step and (old history).has(entry))
  }

  claim every entry in old history { entry.step == added.step or result.has(entry) }

  at = history.partition_point(entry => entry.step < added.step)
  if history.get(at)?.step == added.step { history[at] = added } else { history.insert(at, added) }
  history
}
