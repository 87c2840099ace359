// Who may do what. Every member of a group works with all of its runs, and its leads also manage
// its members and budgets.
//
// State's tables are private, and this file has the only ways to reach them from a route. Apart
// from founding a group, each takes a `Membership` or a `FoundRun` and stays within its group. So a
// route that leaves out the check doesn't compile.
part of state

// ## Getting in

// Shows that the caller is in this group. It can't be saved, so each read or change makes its own.
pub check Membership { pub readonly group: Text }

// Shows that the caller is in this run's group.
pub check FoundRun { pub readonly key: RunKey }

// Someone else's group gets 404, as if it didn't exist.
pub fn not_in_group() -> error.Error { error.not_found("You aren't in such a group.") }

// This is private so that a route can't choose whose id to pass.
fn State.admit(self, user_id: Str, group: Str) -> Membership {
  if @role(group, user_id) is none { fail not_in_group() }
  Membership { group }
}

pub fn State.as_reader(self, caller: SignedIn<Text>, group: Str) -> Membership {
  claim succeeds == (@role(group, caller.id) is not none)
  claim if succeeds { result.group == group }

  @admit(caller.id, group)
}

pub fn State.as_member(self, tx: Tx, group: Str) -> Membership {
  claim succeeds == (@role(group, tx.user_id) is not none)
  claim if succeeds { result.group == group }

  @admit(tx.user_id, group)
}

pub fn State.as_lead(self, tx: Tx, group: Str) -> Membership {
  claim succeeds == (@role(group, tx.user_id) == :lead)
  claim if succeeds { result.group == group }

  membership = @admit(tx.user_id, group)
  if @role(group, tx.user_id) != :lead {
    fail error.forbidden("Only a lead of the group may do that.", code: "not_a_lead")
  }

  membership
}

pub fn Membership.find_run(self, state: State, name: Str) -> FoundRun {
  claim if succeeds { result.key.0 == @group and result.key.1 == name }

  if not @has_run(state, name) { fail error.not_found("The group has no such run.") }
  FoundRun { key: (@group, name) }
}

// Only an admin learns which names are taken.
pub fn State.check_name_is_free(self, _admin: Staff<Text>, group: Str) {
  if @has_group(group) { fail error.conflict("That name is taken.", code: "taken") }
}

pub fn State.found_group(edit self, _admin: Staff<Text>, group: Str, lead_id: Str) {
  @roles.insert((group, lead_id), :lead)
}

// ## A group's members

pub fn Membership.role_of(self, state: State, user_id: Str) -> Role? { state.role(@group, user_id) }

pub fn Membership.has_lead(self, state: State) -> Bool { state.has_lead(@group) }

// Returns each member's id and role.
pub fn Membership.roles(self, state: State) -> List<(Text, Role)> {
  claim every (id, role) in result { state.roles.row((@group, id)) == role }

  state.roles.all().under(@group).to_list().map((((_, id), role)) => (id, role))
}

pub fn Membership.set_role(self, edit state: State, user_id: Str, role: Role) {
  state.roles.put((@group, user_id), role)
}

pub fn Membership.remove_member(self, edit state: State, user_id: Str) {
  state.roles.remove((@group, user_id))
}

// ## A group's runs

pub fn Membership.has_run(self, state: State, name: Str) -> Bool { state.runs.has((@group, name)) }

pub fn Membership.run_count(self, state: State) -> Int {
  claim result == state.runs.count_in(:under(@group))

  state.runs.count_under(@group)
}

pub fn Membership.runs(self, state: State, from: Str, limit: Int) -> store.Page<(Text, Run)> {
  claim every (name, run) in result.items { state.runs.row((@group, name)) == run }

  state.runs.all().under(@group).page(from, limit, ((_, name), run) => (name, run))
}

pub fn Membership.add_run(self, edit state: State, name: Str, run: Run) {
  proved require run.stored_bytes == 0
  proved require if run.origin is some(origin) {
    state.checkpoint_at((@group, origin.run), origin.step)?.is_branch_point == true
  }

  claim if (old state).is_valid() { state.is_valid() }

  key: RunKey = (@group, name)
  state.runs.insert(key, run)
}

// ## One run

pub fn FoundRun.row(self, state: State) -> Run { state.run(@key) }

// The run that this one branched from, which is in the same group.
pub fn FoundRun.parent(self, origin: Origin) -> FoundRun {
  claim result.key.0 == @key.0 and result.key.1 == origin.run

  FoundRun { key: (@key.0, origin.run) }
}

pub fn FoundRun.branch_point(self, state: State, origin: Origin) -> Checkpoint {
  state.branch_point(@key.0, origin)
}

pub fn FoundRun.checkpoint(self, state: State, step: Step) -> Checkpoint? {
  state.checkpoints.get(step_key(@key, step))
}

// Returns a checkpoint that has its file, or else fails with what to tell the client.
pub fn FoundRun.stored_checkpoint(self, state: State, step: Step) -> Checkpoint {
  checkpoint = @checkpoint(state, step) else fail error.not_found("That step has no checkpoint.")
  if checkpoint.file is none { fail was_discarded() }
  checkpoint
}

pub fn was_discarded() -> error.Error {
  error.new(410, "That checkpoint was discarded.", code: "discarded")
}

// Whether a lead has ever discarded these bytes from this step by name.
pub fn FoundRun.is_bad_file(self, state: State, step: Step, file: attachments.File) -> Bool {
  state.bad_files.has(file_key(@key, step, file))
}

pub fn FoundRun.has_bad_file_of_size(self, state: State, step: Step, bytes: Int) -> Bool {
  claim result == any sha256: Text {
    state.bad_files.row((@key.0, @key.1, step, sha256)) is some(size) and size == bytes
  }

  for row in state.bad_files.all().under(step_key(@key, step)) {
    if row.value() == bytes {
      prove state.bad_files.row((@key.0, @key.1, step, row.key().3)) == row.value()
      return true
    }
  }

  false
}

pub fn FoundRun.checkpoint_count(self, state: State) -> Int {
  claim result == state.checkpoints.count_in(:under(@key))

  state.checkpoints.count_under(@key)
}

pub fn FoundRun.checkpoints(
  self,
  state: State,
  from: Str,
  limit: Int,
) -> store.Page<(Step, Checkpoint)> {
  claim every (step, row) in result.items { state.checkpoints.row(step_key(@key, step)) == row }

  state.checkpoints.all().under(@key).page(from, limit, ((_, _, step), row) => (step, row))
}

pub fn FoundRun.history(self, state: State) -> List<Entry> {
  claim state.has_history(@key, result)

  var history = List<Entry>()
  for row in state.checkpoints.all().under(@key) {
    invariant has_ascending_steps(history)
    invariant every entry in history {
      state.checkpoint_at(@key, entry.step) is some(stored) and stored.is_described_by(entry)
    }

    invariant every step: Step {
      if _rest.rows_left().get((@key.0, @key.1, step)) is not none {
        every entry in history { entry.step < step }
      } else {
        state.checkpoint_at(@key, step) is none or any entry in history { entry.step == step }
      }
    }

    history.push(row.value().entry(row.key().2))
  }

  history
}

pub fn FoundRun.is_in_order(self, state: State, step: Step, compute_seconds: Seconds) -> Bool {
  state.is_in_order(@key, step, compute_seconds)
}

pub fn FoundRun.proposal(self, state: State) -> Proposal? { state.proposals.get(@key) }

pub fn FoundRun.set_max_recompute(self, edit state: State, seconds: Seconds?) {
  claim if (old state).is_valid() { state.is_valid() }

  state.runs.put(@key, Run { ..state.run(@key), max_recompute_seconds: seconds })
}

// Adds a file, or changes a stored checkpoint's marks.
pub fn FoundRun.put_checkpoint(self, edit state: State, step: Step, take checkpoint: Checkpoint) {
  require checkpoint.run == @key
  proved require state.may_put(@key, step, checkpoint)
  claim if (old state).is_valid() { state.is_valid() }

  spec before = state
  state.put_checkpoint(step, checkpoint)
  prove if before.is_valid() { state.is_valid() } by {
    prove before.has_its_ends(@key)
      and before.has_its_origin(@key)
      and before.has_right_total(@key)
      and before.has_right_proposal(@key)
    prove every other: Step {
      if before.is_inside(@key, other) { state.is_inside(@key, other) }
    }

    only_this_run_matters(before, state, @key)
  }
}

// Adds a file, and discards those that `choice` gives up to make room for it.
pub fn FoundRun.put_and_thin(
  self,
  edit state: State,
  step: Step,
  checkpoint: Checkpoint,
  choice: Choice,
) {
  require checkpoint.run == @key
  spec upload = upload_entry(step, checkpoint.compute_seconds, checkpoint.bytes())
  proved require checkpoint.file is not none
    and checkpoint.bytes() <= max_number
    and state.checkpoint_at(@key, step)?.file is none
  proved require state.checkpoint_at(@key, step) is not none
    or step > (state.origin_of(@key)?.step else -1)
  proved require state.may_thin_for(@key, upload, choice)
  claim if succeeds {
    state.has_stored(old state, step, checkpoint, choice.discard)
  }

  claim if (old state).is_valid() {
    succeeds and state.is_valid() and state.keeps_recompute_limits(old state)
  }

  spec before = state
  proof thinning_for_upload_is_safe(before, @key, upload, choice)

  // The discards come first, since a Run can't be over its budget even for a moment.
  @discard(edit state, choice.discard, discarded_for: step)

  // So Run's `where` never has to step in.
  prove if before.is_valid() {
    (state.runs.row(@key)?.stored_bytes else 0) + upload.bytes <= choice.budget_bytes
  } by {
    discards_make_room(before, state, @key, upload, choice)
  }

  state.put_checkpoint(step, checkpoint)
  proof thinning_keeps_limit(before, state, checkpoint, upload, choice)
  prove if before.is_valid() { state.is_valid() } by {
    prove before.has_its_ends(@key) and before.has_its_origin(@key) and before.has_right_total(@key)
    prove every other: Step {
      if before.is_inside_with(@key, other, step) { state.is_inside(@key, other) }
    }

    only_this_run_matters(before, state, @key)
  }
}

// Discards the file that a lead has named, marks it as bad, and returns what's left of its
// checkpoint.
pub fn FoundRun.discard_one(self, edit state: State, step: Step) -> Checkpoint {
  // It's refused only if there's no such file or it must stay, and then nothing changes.
  claim succeeds == (old state).may_discard(@key, [step])
  claim if fails { identical(state, old state) }

  // Just that file goes, and the run keeps its budget and its limit.
  claim state.differs_only_in_run(old state, @key)
  claim if succeeds {
    state.has_discarded(old state, @key, [step], none)
      and identical(state.checkpoint_at(@key, step), some(result))
  }

  claim if succeeds {
    (old state).checkpoint_at(@key, step)?.file is some(file) and @is_bad_file(state, step, file)
  }

  claim if (old state).is_valid() { state.is_valid() }

  checkpoint = @stored_checkpoint(state, step)
  if checkpoint.is_branch_point { fail must_stay("A run branches from that checkpoint.") }
  if not state.is_between_others(@key, step) {
    fail must_stay("A run's first and last checkpoints always stay.")
  }

  if checkpoint.is_pinned { fail must_stay("That checkpoint is pinned. Unpin it first.") }

  spec before = state
  @discard(edit state, [step], discarded_for: none)
  bad_file = checkpoint.file else panic("a stored checkpoint has a file")
  state.bad_files.put(file_key(@key, step, bad_file), bad_file.blob.size)
  prove if before.is_valid() { state.is_valid() } by {
    prove before.has_its_ends(@key) and before.has_its_origin(@key) and before.has_right_total(@key)
    prove every other: Step {
      if before.is_inside(@key, other) { state.is_inside(@key, other) }
    }

    only_this_run_matters(before, state, @key)
  }

  @checkpoint(state, step) else panic("checkpoints are never forgotten")
}

fn must_stay(why: error.Sentence) -> error.Error { error.conflict(why, code: "must_stay") }

fn FoundRun.discard(self, edit state: State, steps: [Step], discarded_for: Step?) {
  claim if (old state).has_right_total(@key) { state.has_right_total(@key) }
  claim state.differs_only_in_run(old state, @key)
  claim identical(state.bad_files, (old state).bad_files)
  claim if succeeds { state.has_discarded(old state, @key, steps, discarded_for) }
  claim if is_ascending(steps)
      and (every step in steps { (old state).checkpoint_at(@key, step)?.file is not none }) {
    succeeds
  }

  for done, step in steps {
    invariant if (old state).has_right_total(@key) { state.has_right_total(@key) }
    invariant state.differs_only_in_run(old state, @key)
    invariant state.has_discarded(old state, @key, steps[..done], discarded_for)

    checkpoint = @stored_checkpoint(state, step)
    if checkpoint.run != @key { panic("a checkpoint is stored under its own run") }

    // The store deletes the file once this change is saved.
    state.put_checkpoint(step, Checkpoint { ..checkpoint, file: none, discarded_for })
  }
}

pub fn FoundRun.put_proposal(self, edit state: State, take proposal: Proposal) {
  proved require any history: [Entry] {
    state.has_history(@key, history) and is_right(proposal.choice(), history)
  }

  claim if (old state).is_valid() { state.is_valid() }

  state.proposals.put(@key, proposal)
}

// Discards the open proposal's files, sets its budget and closes it.
pub fn FoundRun.accept(self, edit state: State, id: Str) {
  spec open = (old state).proposals.row(@key)

  // Just the listed files go, and the list is the one that the lead named.
  claim if succeeds {
    open is some(named)
      and named.id == id
      and state.has_discarded(old state, @key, named.discard, none)
  }

  // An open proposal is never refused, and leaves just the bytes that the lead was shown.
  claim if (old state).is_valid() and open is some(named) and named.id == id {
    succeeds
      and state.is_valid()
      and state.runs.row(@key) is some(run)
      and run.stored_bytes == named.retained_bytes
      and run.budget_bytes == named.budget_bytes
  }

  proposal = @proposal(state) else fail not_open()
  if proposal.id != id { fail not_open() }

  spec before = state
  prove if before.is_valid() { before.may_discard(@key, proposal.discard) } by {
    open_proposal_is_safe(before, @key, proposal)
  }

  @discard(edit state, proposal.discard, discarded_for: none)

  // So Run's `where` never has to step in.
  prove if before.is_valid() {
    (state.runs.row(@key)?.stored_bytes else 0) == proposal.retained_bytes <= proposal.budget_bytes
  } by {
    retained_bytes_are_left(before, state, @key, proposal)
  }

  state.runs.put(@key, Run { ..state.run(@key), budget_bytes: proposal.budget_bytes })
  state.proposals.remove(@key)
  prove if before.is_valid() { state.is_valid() } by {
    prove every other: Step {
      if before.is_inside(@key, other) { state.is_inside(@key, other) }
    }

    only_this_run_matters(before, state, @key)
  }
}

fn not_open() -> error.Error {
  error.conflict(
    "That proposal isn't open. The run may have changed since it was made.",
    code: "not_open",
  )
}
