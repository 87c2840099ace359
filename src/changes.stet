// What a route may change, once access.stet has let its caller in. Each change to a run proves that
// it keeps `State.is_valid`, with the lemmas in validity.stet.
part of state

// ## Groups and their members

pub fn State.found_group(edit self, _admin: Staff<Text>, group: Str, lead_id: Str) {
  @roles.insert((group, lead_id), :lead)
}

pub fn Membership.set_role(self, edit state: State, user_id: Str, role: Role) {
  state.roles.put((@group, user_id), role)
}

pub fn Membership.remove_member(self, edit state: State, user_id: Str) {
  state.roles.remove((@group, user_id))
}

// ## Runs

pub fn Membership.add_run(self, edit state: State, name: Str, run: Run) {
  proved require run.stored_bytes == 0
  proved require if run.origin is some(origin) {
    state.checkpoint_at((@group, origin.run), origin.step)?.is_branch_point == true
  }

  claim if (old state).is_valid() { state.is_valid() }

  key: RunKey = (@group, name)
  state.runs.insert(key, run)
}

pub fn FoundRun.set_max_recompute(self, edit state: State, seconds: Seconds?) {
  claim if (old state).is_valid() { state.is_valid() }

  state.runs.put(@key, Run { ..state.run(@key), max_recompute_seconds: seconds })
}

// ## Storing a checkpoint

// Adds a file, or changes a stored checkpoint's marks.
pub fn FoundRun.put_checkpoint(self, edit state: State, step: Step, take checkpoint: Checkpoint) {
  require checkpoint.run == @key
  proved require state.may_put(@key, step, checkpoint)
  claim if (old state).is_valid() { state.is_valid() }

  spec before = state
  state.put_checkpoint(step, checkpoint)
  prove if before.is_valid() { state.is_valid() } by { change_stays_valid(before, state, @key) }
}

// Adds a file, and discards those that `choice` gives up to make room for it.
pub fn FoundRun.put_and_thin(
  self,
  edit state: State,
  step: Step,
  checkpoint: Checkpoint,
  choice: Choice,
) {
  require checkpoint.run == @key
  spec upload = upload_entry(step, checkpoint.compute_seconds, checkpoint.bytes())
  proved require checkpoint.file is not none
    and checkpoint.bytes() <= max_number
    and state.checkpoint_at(@key, step)?.file is none
  proved require state.checkpoint_at(@key, step) is not none
    or step > (state.origin_of(@key)?.step else -1)
  proved require state.may_thin_for(@key, upload, choice)
  claim if succeeds {
    state.has_stored(old state, step, checkpoint, choice.discard)
  }

  claim if (old state).is_valid() {
    succeeds and state.is_valid() and state.keeps_recompute_limits(old state)
  }

  spec before = state
  proof upload_spares_what_must_stay(before, @key, upload, choice)

  // The discards come first, since a Run can't be over its budget even for a moment.
  @discard_files(edit state, choice.discard, discarded_for: step)

  // So Run's `where` never has to step in.
  prove if before.is_valid() {
    (state.runs.row(@key)?.stored_bytes else 0) + upload.bytes <= choice.budget_bytes
  } by {
    upload_leaves_retained_bytes(before, state, @key, upload, choice)
  }

  state.put_checkpoint(step, checkpoint)
  proof upload_keeps_limit(before, state, checkpoint, upload, choice)
  prove if before.is_valid() { state.is_valid() } by { change_stays_valid(before, state, @key) }
}

// Saves a checkpoint, and keeps its run's total right. A proposal is only right for the
// checkpoints that it was made from, so any change to one closes it.
fn State.put_checkpoint(edit self, step: Step, take checkpoint: Checkpoint) {
  claim if (old self).has_right_total(checkpoint.run) { @has_right_total(checkpoint.run) }

  key = checkpoint.run
  spec rows = @checkpoints
  previous = @checkpoints.get(step_key(key, step))
  if previous == checkpoint { return }

  var run = @run(key)
  run.stored_bytes += checkpoint.bytes() - (previous?.bytes() else 0)
  @runs.put(key, run)
  @checkpoints.put(step_key(key, step), checkpoint)
  @proposals.remove(key)
  proof total_follows(rows, @checkpoints, key, step, max_number + 1)
}

// ## Discarding files

// Discards the file that a lead has named, marks it as bad, and returns what's left of its
// checkpoint.
pub fn FoundRun.discard_as_bad(self, edit state: State, step: Step) -> Checkpoint {
  // It's refused only if there's no such file or it must stay, and then nothing changes.
  claim succeeds == (old state).may_discard(@key, [step])
  claim if fails { identical(state, old state) }

  // Just that file goes, and the run keeps its budget and its limit.
  claim state.differs_only_in_run(old state, @key)
  claim if succeeds {
    state.has_discarded(old state, @key, [step], none)
      and identical(state.checkpoint_at(@key, step), some(result))
  }

  claim if succeeds {
    (old state).checkpoint_at(@key, step)?.file is some(file) and @is_bad_file(state, step, file)
  }

  claim if (old state).is_valid() { state.is_valid() }

  checkpoint = @stored_checkpoint(state, step)
  if checkpoint.is_branch_point { fail must_stay("A run branches from that checkpoint.") }
  if not state.is_between_others(@key, step) {
    fail must_stay("A run's first and last checkpoints always stay.")
  }

  if checkpoint.is_pinned { fail must_stay("That checkpoint is pinned. Unpin it first.") }

  spec before = state
  @discard_files(edit state, [step], discarded_for: none)
  bad_file = checkpoint.file else panic("a stored checkpoint has a file")
  state.bad_files.put(file_key(@key, step, bad_file), bad_file.blob.size)
  prove if before.is_valid() { state.is_valid() } by { change_stays_valid(before, state, @key) }

  @checkpoint(state, step) else panic("checkpoints are never forgotten")
}

fn must_stay(why: error.Sentence) -> error.Error { error.conflict(why, code: "must_stay") }

// Every way to lose a file ends here. This marks none as bad, so a thinned one may come back.
fn FoundRun.discard_files(self, edit state: State, steps: [Step], discarded_for: Step?) {
  claim if (old state).has_right_total(@key) { state.has_right_total(@key) }
  claim state.differs_only_in_run(old state, @key)
  claim identical(state.bad_files, (old state).bad_files)
  claim if succeeds { state.has_discarded(old state, @key, steps, discarded_for) }
  claim if is_ascending(steps)
      and (every step in steps { (old state).checkpoint_at(@key, step)?.file is not none }) {
    succeeds
  }

  for done, step in steps {
    invariant if (old state).has_right_total(@key) { state.has_right_total(@key) }
    invariant state.differs_only_in_run(old state, @key)
    invariant state.has_discarded(old state, @key, steps[..done], discarded_for)

    checkpoint = @stored_checkpoint(state, step)
    if checkpoint.run != @key { panic("a checkpoint is stored under its own run") }

    // The store deletes the file once this change is saved.
    state.put_checkpoint(step, Checkpoint { ..checkpoint, file: none, discarded_for })
  }
}

// ## Proposals

pub fn FoundRun.put_proposal(self, edit state: State, take proposal: Proposal) {
  proved require any history: [Entry] {
    state.has_history(@key, history) and is_right(proposal.choice(), history)
  }

  claim if (old state).is_valid() { state.is_valid() }

  state.proposals.put(@key, proposal)
}

// Discards the open proposal's files, sets its budget and closes it.
pub fn FoundRun.accept(self, edit state: State, id: Str) {
  spec open = (old state).proposals.row(@key)

  // Just the listed files go, and the list is the one that the lead named.
  claim if succeeds {
    open is some(named)
      and named.id == id
      and state.has_discarded(old state, @key, named.discard, none)
  }

  // An open proposal is never refused, and leaves just the bytes that the lead was shown.
  claim if (old state).is_valid() and open is some(named) and named.id == id {
    succeeds
      and state.is_valid()
      and state.runs.row(@key) is some(run)
      and run.stored_bytes == named.retained_bytes
      and run.budget_bytes == named.budget_bytes
  }

  proposal = @proposal(state) else fail not_open()
  if proposal.id != id { fail not_open() }

  spec before = state
  prove if before.is_valid() { before.may_discard(@key, proposal.discard) } by {
    proposal_spares_what_must_stay(before, @key, proposal)
  }

  @discard_files(edit state, proposal.discard, discarded_for: none)

  // So Run's `where` never has to step in.
  prove if before.is_valid() {
    (state.runs.row(@key)?.stored_bytes else 0) == proposal.retained_bytes <= proposal.budget_bytes
  } by {
    proposal_leaves_retained_bytes(before, state, @key, proposal)
  }

  state.runs.put(@key, Run { ..state.run(@key), budget_bytes: proposal.budget_bytes })
  state.proposals.remove(@key)
  prove if before.is_valid() { state.is_valid() } by { change_stays_valid(before, state, @key) }
}

fn not_open() -> error.Error {
  error.conflict(
    "That proposal isn't open. The run may have changed since it was made.",
    code: "not_open",
  )
}
