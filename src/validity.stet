// What's true of the stored data as a whole. It's proved of a new server, and `State.rules` has
// every route prove that it keeps it true. None of this runs.
part of state

pub spec fn State.is_valid(self) -> Bool {
  opaque
  every key: RunKey {
    @has_its_ends(key)
      and @has_its_origin(key)
      and @has_right_total(key)
      and @has_right_proposal(key)
  }
}

pub proof fn new_state_is_valid() {
  claim State {}.is_valid()

  prove every key: RunKey { State {}.has_right_total(key) } by {
    total_is_sum(State {}.checkpoints, key, [], _ => 0, max_number + 1)
  }
}

// A discarded checkpoint is never its run's first or last.
spec fn State.has_its_ends(self, key: RunKey) -> Bool {
  every step: Step {
    if @checkpoint_at(key, step) is some(row) and row.file is none { @is_inside(key, step) }
  }
}

spec fn State.is_inside(self, key: RunKey, step: Step) -> Bool {
  (any earlier: Step { earlier < step and @checkpoint_at(key, earlier) is not none })
    and any later: Step { later > step and @checkpoint_at(key, later) is not none }
}

// A branch's origin has its file, and comes before all of the branch's own steps.
spec fn State.has_its_origin(self, key: RunKey) -> Bool {
  (if @runs.row(key)?.origin is some(origin) {
    @checkpoint_at((key.0, origin.run), origin.step) is some(row)
      and row.is_branch_point
      and row.file is not none
  })
    and every step: Step {
      if @checkpoint_at(key, step) is some(row) {
        row.run == key and @runs.row(key) is some(run) and step > (run.origin?.step else -1)
      }
    }
}

// The run's total is the size of its files.
spec fn State.has_right_total(self, key: RunKey) -> Bool {
  (@runs.row(key)?.stored_bytes else 0) == bytes_before(@checkpoints, key, max_number + 1)
}

// The size of the run's files whose steps are less than `end`.
spec fn bytes_before(rows: store.Table<StepKey, Checkpoint>, key: RunKey, end: Int) -> Int {
  if end <= 0 or end > max_number + 1 { return 0 }
  bytes_before(rows, key, end - 1) + bytes_at(rows, key, end - 1)
}

spec fn bytes_at(rows: store.Table<StepKey, Checkpoint>, key: RunKey, step: Step) -> Int {
  rows.row((key.0, key.1, step))?.file?.blob.size else 0
}

// An open proposal is right for the run as it is now.
spec fn State.has_right_proposal(self, key: RunKey) -> Bool {
  if @proposals.row(key) is some(proposal) {
    any history: [Entry] {
      @has_history(key, history) and is_right(proposal.choice(), history)
    }
  }
}

// ## What a change may do

// The checkpoint has a file that fits the budget, keeps a branch's mark, and follows its run's
// origin.
spec fn State.may_put(self, key: RunKey, step: Step, checkpoint: Checkpoint) -> Bool {
  previous = @checkpoint_at(key, step)
  run = @runs.row(key) else return false
  checkpoint.file is some(file)
    and run.stored_bytes + file.blob.size - bytes_at(@checkpoints, key, step)
      <= (run.budget_bytes else max_number)
    and (previous?.is_branch_point != true or checkpoint.is_branch_point)
    and (previous is not none or step > (run.origin?.step else -1))
}

// The choice is right at the run's budget, for the run with this upload stored and
// pinned. It's also within the limit that a lead has set.
pub spec fn State.may_thin_for(self, key: RunKey, upload: Entry, choice: Choice) -> Bool {
  run = @runs.row(key) else return false
  limit = run.max_recompute_seconds else return false
  upload.is_pinned
    and choice.budget_bytes == (run.budget_bytes else max_number)
    and choice.worst_recompute_seconds <= limit
    and any history: [Entry] {
      @has_history_with(key, upload, history) and is_right(choice, history)
    }
}

// Any run that an upload has thinned since `before` is within the limit that it had then.
spec fn State.keeps_recompute_limits(self, before: State) -> Bool {
  every key: RunKey {
    every step: Step {
      (was, now) = (before.checkpoint_at(key, step), @checkpoint_at(key, step))
      if was?.file is not none and now?.file is none and now?.discarded_for is not none {
        before.runs.row(key)?.max_recompute_seconds is some(limit) and @recovers_within(key, limit)
      }
    }
  }
}

// Every step that the run has ever had is at most `limit` seconds past one that has its file.
spec fn State.recovers_within(self, key: RunKey, limit: Int) -> Bool {
  every step: Step {
    if @checkpoint_at(key, step) is some(row) {
      any source: Step {
        source <= step
          and @checkpoint_at(key, source) is some(kept)
          and kept.file is not none
          and row.compute_seconds - kept.compute_seconds <= limit
      }
    }
  }
}

// These steps are in order, have files, and aren't first, last, pinned or branched from.
spec fn State.may_discard(self, key: RunKey, steps: [Step]) -> Bool {
  is_ascending(steps) and every step in steps {
    @checkpoint_at(key, step) is some(row)
      and row.file is not none
      and not (row.is_pinned or row.is_branch_point)
      and @is_inside(key, step)
  }
}

// Like `may_discard`, but an end may go if `uploaded` takes its place.
spec fn State.may_displace(self, key: RunKey, steps: [Step], uploaded: Step) -> Bool {
  is_ascending(steps) and every step in steps {
    @checkpoint_at(key, step) is some(row)
      and row.file is not none
      and not (row.is_pinned or row.is_branch_point)
      and @is_inside_with(key, step, uploaded)
  }
}

spec fn State.is_inside_with(self, key: RunKey, step: Step, uploaded: Step) -> Bool {
  (uploaded < step
      or any earlier: Step { earlier < step and @checkpoint_at(key, earlier) is not none })
    and (uploaded > step
      or any later: Step { later > step and @checkpoint_at(key, later) is not none })
}

// These steps have lost their files since `before`. The run's checkpoints are otherwise the same.
spec fn State.has_discarded(
  self,
  before: State,
  key: RunKey,
  steps: [Step],
  discarded_for: Step?,
) -> Bool {
  every step: Step {
    (was, now) = (before.checkpoint_at(key, step), @checkpoint_at(key, step))
    if steps.has(step) {
      was is some(row)
        and row.run == key
        and identical(now, some(Checkpoint { ..row, file: none, discarded_for }))
    } else {
      identical(now, was)
    }
  }
}

// Since `before`, this checkpoint has been stored at `uploaded`, and these steps have lost their
// files to it. The run's checkpoints are otherwise the same.
pub spec fn State.has_stored(
  self,
  before: State,
  uploaded: Step,
  checkpoint: Checkpoint,
  displaced: [Step],
) -> Bool {
  every step: Step {
    (was, now) = (before.checkpoint_at(checkpoint.run, step), @checkpoint_at(checkpoint.run, step))
    if displaced.has(step) {
      step != uploaded
        and was is some(row)
        and row.file is not none
        and identical(now, some(Checkpoint { ..row, file: none, discarded_for: uploaded }))
    } else {
      identical(now, if step == uploaded { some(checkpoint) } else { was })
    }
  }
}

// Nothing has changed but this run's checkpoints, its total, its proposal and its bad files.
spec fn State.differs_only_in_run(self, before: State, key: RunKey) -> Bool {
  identical(@roles, before.roles)
    and @runs.differs_only_at(before.runs, key)
    and (@runs.row(key) is none) == (before.runs.row(key) is none)
    and @runs.row(key)?.origin == before.runs.row(key)?.origin
    and @runs.row(key)?.budget_bytes == before.runs.row(key)?.budget_bytes
    and @runs.row(key)?.max_recompute_seconds == before.runs.row(key)?.max_recompute_seconds
    and @proposals.differs_only_at(before.proposals, key)
    and (every other: FileKey {
      (other.0, other.1) == key or @bad_files.row(other) == before.bad_files.row(other)
    })
    and every other: StepKey {
      (other.0, other.1) == key or identical(@checkpoints.row(other), before.checkpoints.row(other))
    }
}

// ## Lemmas about a thinning
//
// A lemma about an accepted proposal has a twin about an upload that thins its run, whose history
// also has the new file. Only an upload is held to auto-thin's limit.

proof fn proposal_spares_what_must_stay(state: State, key: RunKey, proposal: Proposal) {
  require state.is_valid() and state.proposals.row(key) == proposal
  claim state.may_discard(key, proposal.discard)

  prove every history: [Entry] {
    if state.has_history(key, history) and is_right(proposal.choice(), history) {
      state.may_discard(key, proposal.discard)
    }
  } by {
    prove every at, entry in history {
      if proposal.discard.has(entry.step) {
        0 < at < history.size - 1
          and history[0].step < entry.step < history[history.size - 1].step
          and state.is_inside(key, entry.step)
      }
    }
  }
}

proof fn upload_spares_what_must_stay(state: State, key: RunKey, upload: Entry, choice: Choice) {
  require state.may_thin_for(key, upload, choice)
  claim state.may_displace(key, choice.discard, upload.step)

  prove every history: [Entry] {
    if state.has_history_with(key, upload, history) and is_right(choice, history) {
      state.may_displace(key, choice.discard, upload.step)
    }
  } by {
    prove every at, entry in history {
      if choice.discard.has(entry.step) {
        0 < at < history.size - 1
          and history[0].step < entry.step < history[history.size - 1].step
          and state.is_inside_with(key, entry.step, upload.step)
      }
    }
  }
}

proof fn proposal_leaves_retained_bytes(
  before: State,
  after: State,
  key: RunKey,
  proposal: Proposal,
) {
  require before.is_valid() and before.proposals.row(key) == proposal
  require after.has_discarded(before, key, proposal.discard, none)
  claim bytes_before(after.checkpoints, key, max_number + 1)
    == proposal.retained_bytes
    <= proposal.budget_bytes

  prove every history: [Entry] {
    if before.has_history(key, history) and is_right(proposal.choice(), history) {
      bytes_before(after.checkpoints, key, max_number + 1)
        == proposal.retained_bytes
        <= proposal.budget_bytes
    }
  } by {
    total_is_sum(
      after.checkpoints,
      key,
      history,
      entry => if proposal.retain.has(entry.step) { entry.bytes } else { 0 },
      max_number + 1,
    )
  }
}

proof fn upload_leaves_retained_bytes(
  before: State,
  after: State,
  key: RunKey,
  upload: Entry,
  choice: Choice,
) {
  require before.may_thin_for(key, upload, choice)
  require before.checkpoint_at(key, upload.step)?.file is none
  require after.has_discarded(before, key, choice.discard, upload.step)
  claim bytes_before(after.checkpoints, key, max_number + 1) + upload.bytes
    == choice.retained_bytes
    <= choice.budget_bytes

  prove every history: [Entry] {
    if before.has_history_with(key, upload, history) and is_right(choice, history) {
      bytes_before(after.checkpoints, key, max_number + 1) + upload.bytes
        == choice.retained_bytes
        <= choice.budget_bytes
    }
  } by {
    total_is_sum(
      after.checkpoints,
      key,
      history,
      entry => if choice.retain.has(entry.step) and entry.step != upload.step {
        entry.bytes
      } else {
        0
      },
      max_number + 1,
    )
  }
}

proof fn upload_keeps_limit(
  before: State,
  after: State,
  checkpoint: Checkpoint,
  upload: Entry,
  choice: Choice,
) {
  require before.may_thin_for(checkpoint.run, upload, choice)
  require checkpoint.file is not none and checkpoint.compute_seconds == upload.compute_seconds
  require after.has_stored(before, upload.step, checkpoint, choice.discard)
  claim after.recovers_within(checkpoint.run, choice.worst_recompute_seconds)

  key = checkpoint.run
  prove every history: [Entry] {
    if before.has_history_with(key, upload, history) and is_right(choice, history) {
      after.recovers_within(key, choice.worst_recompute_seconds)
    }
  } by {
    prove every entry in history {
      after.checkpoint_at(key, entry.step) is some(row)
        and row.compute_seconds == entry.compute_seconds
        and (row.file is not none or not choice.retain.has(entry.step))
    }

    prove every step: Step {
      if after.checkpoint_at(key, step) is not none {
        any entry in history { entry.step == step }
      }
    }
  }
}

// ## Lemmas about any change to a run

// A change to one run keeps the state valid if it forgets no checkpoint, discards neither end, and
// leaves the rest of that run right. It could only spoil another by losing that one's branch point.
proof fn change_stays_valid(before: State, after: State, key: RunKey) {
  require before.is_valid()
  require after.runs.differs_only_at(before.runs, key)
  require after.proposals.differs_only_at(before.proposals, key)
  require every other: StepKey {
    (other.0, other.1) == key
      or identical(after.checkpoints.row(other), before.checkpoints.row(other))
  }

  require every step: Step {
    if before.checkpoint_at(key, step)?.is_branch_point == true {
      after.checkpoint_at(key, step)?.is_branch_point == true
    }
  }

  require every step: Step {
    (was, now) = (before.checkpoint_at(key, step), after.checkpoint_at(key, step))
    identical(now, was) or now?.file is not none or (now is not none and after.is_inside(key, step))
  }

  require after.has_its_origin(key)
  require if before.has_right_total(key) { after.has_right_total(key) }
  require if before.has_right_proposal(key) { after.has_right_proposal(key) }
  claim after.is_valid()

  prove before.has_its_ends(key) and before.has_right_total(key) and before.has_right_proposal(key)

  prove every other: RunKey {
    if other != key {
      after.has_its_ends(other)
        and after.has_its_origin(other)
        and after.has_right_total(other)
        and after.has_right_proposal(other)
    }
  } by {
    prove before.has_its_ends(other)
      and before.has_its_origin(other)
      and before.has_right_total(other)
      and before.has_right_proposal(other)
  }
}

// If at most one of a run's files changes, its total changes by as much.
proof fn total_follows(
  before: store.Table<StepKey, Checkpoint>,
  after: store.Table<StepKey, Checkpoint>,
  key: RunKey,
  step: Step,
  end: Int,
) {
  require 0 <= end <= max_number + 1
  require every other: Step {
    other == step or bytes_at(after, key, other) == bytes_at(before, key, other)
  }

  claim bytes_before(after, key, end) - bytes_before(before, key, end)
    == if step < end { bytes_at(after, key, step) - bytes_at(before, key, step) } else { 0 }

  if end > 0 { total_follows(before, after, key, step, end - 1) }
}

// A history that has all of a run's files before `end` adds up to their total.
proof fn total_is_sum(
  rows: store.Table<StepKey, Checkpoint>,
  key: RunKey,
  history: [Entry],
  bytes: fn(Entry) -> Int,
  end: Int,
) {
  require 0 <= end <= max_number + 1 and has_ascending_steps(history)
  require every entry in history {
    entry.step < end and bytes(entry) == bytes_at(rows, key, entry.step)
  }

  require every step: Step {
    if step < end and bytes_at(rows, key, step) != 0 {
      any entry in history { entry.step == step }
    }
  }

  claim bytes_before(rows, key, end) == history.sum(bytes)
  decreases end

  if end > 0 {
    if history.size > 0 and history[history.size - 1].step == end - 1 {
      total_is_sum(rows, key, history[..history.size - 1], bytes, end - 1)
    } else {
      total_is_sum(rows, key, history, bytes, end - 1)
    }
  }
}
