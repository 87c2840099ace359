// What's true of the stored data as a whole. It's proved of a new server, and `State.rules` has
// every route prove that it keeps it true. None of this runs.
part of state

pub spec fn State.is_valid(self) -> Bool {
  opaque
  every key: RunKey {
    @has_its_ends(key)
      and @has_its_origin(key)
      and @has_right_total(key)
      and @has_right_proposal(key)
  }
}

pub proof fn new_state_is_valid() {
  claim State {}.is_valid()

  prove every key: RunKey { State {}.has_right_total(key) } by {
    total_is_sum(State {}.checkpoints, key, [], _ => 0, max_number + 1)
  }
}

// A discarded checkpoint is never its run's first or last.
spec fn State.has_its_ends(self, key: RunKey) -> Bool {
  every step: Step {
    if @checkpoint_at(key, step) is some(row) and row.file is none { @is_inside(key, step) }
  }
}

spec fn State.is_inside(self, key: RunKey, step: Step) -> Bool {
  (any earlier: Step { earlier < step and @checkpoint_at(key, earlier) is not none })
    and any later: Step { later > step and @checkpoint_at(key, later) is not none }
}

// A branch's origin has its file, and comes before all of the branch's own steps.
spec fn State.has_its_origin(self, key: RunKey) -> Bool {
  (if @runs.row(key)?.origin is some(origin) {
    @checkpoint_at((key.0, origin.run), origin.step) is some(row)
      and row.is_branch_point
      and row.file is not none
  })
    and every step: Step {
      if @checkpoint_at(key, step) is some(row) {
        row.run == key and @runs.row(key) is some(run) and step > (run.origin?.step else -1)
      }
    }
}

// The run's total is the size of its files.
spec fn State.has_right_total(self, key: RunKey) -> Bool {
  (@runs.row(key)?.stored_bytes else 0) == bytes_before(@checkpoints, key, max_number + 1)
}

// The size of the run's files whose steps are less than `end`.
spec fn bytes_before(rows: store.Table<StepKey, Checkpoint>, key: RunKey, end: Int) -> Int {
  if end <= 0 or end > max_number + 1 { return 0 }
  bytes_before(rows, key, end - 1) + bytes_at(rows, key, end - 1)
}

spec fn bytes_at(rows: store.Table<StepKey, Checkpoint>, key: RunKey, step: Step) -> Int {
  rows.row((key.0, key.1, step))?.file?.blob.size else 0
}

// An open proposal is right for the run as it is now.
spec fn State.has_right_proposal(self, key: RunKey) -> Bool {
  if @proposals.row(key) is some(proposal) {
    any history: [Entry] { @has_history(key, history) and is_right(proposal, history) }
  }
}

// ## What a change may do

// The checkpoint has a file that fits the budget, keeps a branch's mark, and follows its run's
// origin.
spec fn State.may_put(self, key: RunKey, step: Step, checkpoint: Checkpoint) -> Bool {
  previous = @checkpoint_at(key, step)
  run = @runs.row(key) else return false
  checkpoint.file is some(file)
    and run.stored_bytes + file.blob.size - bytes_at(@checkpoints, key, step)
      <= (run.budget_bytes else max_number)
    and (previous?.is_branch_point != true or checkpoint.is_branch_point)
    and (previous is not none or step > (run.origin?.step else -1))
}

// These steps are in order, have files, and aren't first, last, pinned or branched from.
spec fn State.may_discard(self, key: RunKey, steps: [Step]) -> Bool {
  is_ascending(steps) and every step in steps {
    @checkpoint_at(key, step) is some(row)
      and row.file is not none
      and not (row.is_pinned or row.is_branch_point)
      and @is_inside(key, step)
  }
}

// These steps have lost their files since `before`. The run's checkpoints are otherwise the same.
spec fn State.has_discarded(
  self,
  before: State,
  key: RunKey,
  steps: [Step],
  discarded_for: Step?,
) -> Bool {
  every step: Step {
    (was, now) = (before.checkpoint_at(key, step), @checkpoint_at(key, step))
    if steps.has(step) {
      was is some(row)
        and row.run == key
        and identical(now, some(Checkpoint { ..row, file: none, discarded_for }))
    } else {
      identical(now, was)
    }
  }
}

// Nothing has changed but this run's checkpoints, its total and its proposal.
spec fn State.differs_only_in_run(self, before: State, key: RunKey) -> Bool {
  identical(@roles, before.roles)
    and @runs.differs_only_at(before.runs, key)
    and (@runs.row(key) is none) == (before.runs.row(key) is none)
    and @runs.row(key)?.origin == before.runs.row(key)?.origin
    and @runs.row(key)?.budget_bytes == before.runs.row(key)?.budget_bytes
    and @proposals.differs_only_at(before.proposals, key)
    and every other: StepKey {
      (other.0, other.1) == key or identical(@checkpoints.row(other), before.checkpoints.row(other))
    }
}

// ## Lemmas

proof fn open_proposal_is_safe(state: State, key: RunKey, proposal: Proposal) {
  require state.is_valid() and state.proposals.row(key) == proposal
  claim state.may_discard(key, proposal.discard)

  prove every history: [Entry] {
    if state.has_history(key, history) and is_right(proposal, history) {
      state.may_discard(key, proposal.discard)
    }
  } by {
    prove every at, entry in history {
      if proposal.discard.has(entry.step) {
        0 < at < history.size - 1
          and history[0].step < entry.step < history[history.size - 1].step
          and state.is_inside(key, entry.step)
      }
    }
  }
}

proof fn retained_bytes_are_left(before: State, after: State, key: RunKey, proposal: Proposal) {
  require before.is_valid() and before.proposals.row(key) == proposal
  require after.has_discarded(before, key, proposal.discard, none)
  claim bytes_before(after.checkpoints, key, max_number + 1)
    == proposal.retained_bytes
    <= proposal.budget_bytes

  prove every history: [Entry] {
    if before.has_history(key, history) and is_right(proposal, history) {
      bytes_before(after.checkpoints, key, max_number + 1)
        == proposal.retained_bytes
        <= proposal.budget_bytes
    }
  } by {
    total_is_sum(
      after.checkpoints,
      key,
      history,
      entry => if proposal.retain.has(entry.step) { entry.bytes } else { 0 },
      max_number + 1,
    )
  }
}

// A change to one run can only spoil another by losing the checkpoint that it branched from.
proof fn only_this_run_matters(before: State, after: State, key: RunKey) {
  require before.is_valid()
  require after.runs.differs_only_at(before.runs, key)
  require after.proposals.differs_only_at(before.proposals, key)
  require every other: StepKey {
    (other.0, other.1) == key
      or identical(after.checkpoints.row(other), before.checkpoints.row(other))
  }

  require every step: Step {
    if before.checkpoint_at(key, step)?.is_branch_point == true {
      after.checkpoint_at(key, step)?.is_branch_point == true
    }
  }

  require after.has_its_ends(key) and after.has_its_origin(key)
  require after.has_right_total(key) and after.has_right_proposal(key)
  claim after.is_valid()

  prove every other: RunKey {
    if other != key {
      after.has_its_ends(other)
        and after.has_its_origin(other)
        and after.has_right_total(other)
        and after.has_right_proposal(other)
    }
  } by {
    prove before.has_its_ends(other)
      and before.has_its_origin(other)
      and before.has_right_total(other)
      and before.has_right_proposal(other)
  }
}

// If at most one of a run's files changes, its total changes by as much.
proof fn total_follows(
  before: store.Table<StepKey, Checkpoint>,
  after: store.Table<StepKey, Checkpoint>,
  key: RunKey,
  step: Step,
  end: Int,
) {
  require 0 <= end <= max_number + 1
  require every other: Step {
    other == step or bytes_at(after, key, other) == bytes_at(before, key, other)
  }

  claim bytes_before(after, key, end) - bytes_before(before, key, end)
    == if step < end { bytes_at(after, key, step) - bytes_at(before, key, step) } else { 0 }

  if end > 0 { total_follows(before, after, key, step, end - 1) }
}

// A history that has all of a run's files before `end` adds up to their total.
proof fn total_is_sum(
  rows: store.Table<StepKey, Checkpoint>,
  key: RunKey,
  history: [Entry],
  bytes: fn(Entry) -> Int,
  end: Int,
) {
  require 0 <= end <= max_number + 1 and has_ascending_steps(history)
  require every entry in history {
    entry.step < end and bytes(entry) == bytes_at(rows, key, entry.step)
  }

  require every step: Step {
    if step < end and bytes_at(rows, key, step) != 0 {
      any entry in history { entry.step == step }
    }
  }

  claim bytes_before(rows, key, end) == history.sum(bytes)
  decreases end

  if end > 0 {
    if history.size > 0 and history[history.size - 1].step == end - 1 {
      total_is_sum(rows, key, history[..history.size - 1], bytes, end - 1)
    } else {
      total_is_sum(rows, key, history, bytes, end - 1)
    }
  }
}
