// What a route may read, once access.stet has let its caller in. privacy.stet proves that other
// groups' rows don't affect these answers, so a new function here belongs there too.
part of state

// ## Groups and their members

// Only an admin learns which names are taken.
pub fn State.check_name_is_free(self, _admin: Staff<Text>, group: Str) {
  if @has_group(group) { fail error.conflict("That name is taken.", code: "taken") }
}

pub fn Membership.role_of(self, state: State, user_id: Str) -> Role? { state.role(@group, user_id) }

pub fn Membership.has_lead(self, state: State) -> Bool { state.has_lead(@group) }

// Returns each member's id and role.
pub fn Membership.roles(self, state: State) -> List<(Text, Role)> {
  claim every (id, role) in result { state.roles.row((@group, id)) == role }

  state.roles.all().under(@group).to_list().map((((_, id), role)) => (id, role))
}

// ## A group's runs

pub fn Membership.has_run(self, state: State, name: Str) -> Bool { state.runs.has((@group, name)) }

pub fn Membership.run_count(self, state: State) -> Int {
  claim result == state.runs.count_in(:under(@group))

  state.runs.count_under(@group)
}

pub fn Membership.runs(self, state: State, from: Str, limit: Int) -> store.Page<(Text, Run)> {
  claim every (name, run) in result.items { state.runs.row((@group, name)) == run }

  state.runs.all().under(@group).page(from, limit, ((_, name), run) => (name, run))
}

// ## One run

pub fn FoundRun.row(self, state: State) -> Run { state.run(@key) }

pub fn FoundRun.branch_point(self, state: State, origin: Origin) -> Checkpoint {
  state.branch_point(@key.0, origin)
}

pub fn FoundRun.checkpoint(self, state: State, step: Step) -> Checkpoint? {
  state.checkpoints.get(step_key(@key, step))
}

// Returns a checkpoint that has its file, or else fails with what to tell the client.
pub fn FoundRun.stored_checkpoint(self, state: State, step: Step) -> Checkpoint {
  checkpoint = @checkpoint(state, step) else fail error.not_found("That step has no checkpoint.")
  if checkpoint.file is none { fail was_discarded() }
  checkpoint
}

pub fn was_discarded() -> error.Error {
  error.new(410, "That checkpoint was discarded.", code: "discarded")
}

// Whether a lead has ever discarded these bytes from this step by name.
pub fn FoundRun.is_bad_file(self, state: State, step: Step, file: attachments.File) -> Bool {
  state.bad_files.has(file_key(@key, step, file))
}

pub fn FoundRun.has_bad_file_of_size(self, state: State, step: Step, bytes: Int) -> Bool {
  claim result == any sha256: Text {
    state.bad_files.row((@key.0, @key.1, step, sha256)) is some(size) and size == bytes
  }

  for row in state.bad_files.all().under(step_key(@key, step)) {
    if row.value() == bytes {
      prove state.bad_files.row((@key.0, @key.1, step, row.key().3)) == row.value()
      return true
    }
  }

  false
}

pub fn FoundRun.checkpoint_count(self, state: State) -> Int {
  claim result == state.checkpoints.count_in(:under(@key))

  state.checkpoints.count_under(@key)
}

pub fn FoundRun.checkpoints(
  self,
  state: State,
  from: Str,
  limit: Int,
) -> store.Page<(Step, Checkpoint)> {
  claim every (step, row) in result.items { state.checkpoints.row(step_key(@key, step)) == row }

  state.checkpoints.all().under(@key).page(from, limit, ((_, _, step), row) => (step, row))
}

pub fn FoundRun.history(self, state: State) -> List<Entry> {
  claim state.has_history(@key, result)

  var history = List<Entry>()
  for row in state.checkpoints.all().under(@key) {
    invariant has_ascending_steps(history)
    invariant every entry in history {
      state.checkpoint_at(@key, entry.step) is some(stored) and stored.is_described_by(entry)
    }

    invariant every step: Step {
      if _rest.rows_left().get((@key.0, @key.1, step)) is not none {
        every entry in history { entry.step < step }
      } else {
        state.checkpoint_at(@key, step) is none or any entry in history { entry.step == step }
      }
    }

    history.push(row.value().entry(row.key().2))
  }

  history
}

pub fn FoundRun.is_in_order(self, state: State, step: Step, compute_seconds: Seconds) -> Bool {
  state.is_in_order(@key, step, compute_seconds)
}

pub fn FoundRun.proposal(self, state: State) -> Proposal? { state.proposals.get(@key) }
