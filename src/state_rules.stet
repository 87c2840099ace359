// The rules that every change to the tables has to pass, whichever route made it. If one is broken,
// nothing is saved. state.tests breaks each of them on purpose.
//
// A rule with a `proved require` is also proved never to be broken, by any route.
part of state

// ## Groups

fn guard_groups(before: State, after: State, edit tx: Tx) {
  set_by_lead = after.roles.all_changes(before.roles, ((group, _), _, _) => {
    if before.has_group(group) { before.is_lead(group, tx.user_id) } else { tx.role >= admin_role }
  })

  kept_roles =
    tx.keeps_rule("an admin creates a group, and then only its leads set roles", set_by_lead)
  proved require kept_roles

  has_lead = after.roles.all_changes(before.roles, ((group, _), _, _) => after.has_lead(group))
  kept_lead = tx.keeps_rule("a group always has a lead", has_lead)
  proved require kept_lead

  by_member =
    after.all_groups_with_changed_runs(before, group => before.is_member(group, tx.user_id))
  kept_by_member = tx.keeps_rule("only a group's members change its runs", by_member)
  proved require kept_by_member
}

// Whether `test` holds of each group whose runs, checkpoints or proposals differ from `before`'s.
fn State.all_groups_with_changed_runs(self, before: State, test: fn(Str) -> Bool) -> Bool {
  @runs.all_changes(before.runs, ((group, _), _, _) => test(group))
    and @checkpoints.all_changes(before.checkpoints, ((group, _, _), _, _) => test(group))
    and @proposals.all_changes(before.proposals, ((group, _), _, _) => test(group))
}

// ## A run's checkpoints

fn guard_checkpoints(before: State, after: State, edit tx: Tx) {
  State { runs, checkpoints, .. } = after

  is_unaltered = checkpoints.all_changes(before.checkpoints, (_, was, now) => {
    earlier = was else return true
    now is some(later)
      and later.compute_seconds == earlier.compute_seconds
      and (later.file == earlier.file or later.file is none or earlier.file is none)
  })

  kept_unaltered = tx.keeps_rule("a checkpoint is never altered or forgotten", is_unaltered)
  proved require kept_unaltered

  // Walking a table is slow once a change has edited many of its rows, as a thinning does. So this
  // skips the times that were already there.
  in_order = checkpoints.all_changes(before.checkpoints, ((group, name, step), was, now) => {
    checkpoint = now else return false
    was?.compute_seconds == checkpoint.compute_seconds
      or after.is_in_order((group, name), step, checkpoint.compute_seconds)
  })

  tx.guard_rule("computing time never goes back", in_order)

  adds_up = checkpoints.totals_match(
    before.checkpoints,
    key: checkpoint => checkpoint.run,
    amount: checkpoint => checkpoint.bytes(),
    totals: runs,
    totals_before: before.runs,
    total: run => run.stored_bytes,
  )
  in_own_run = checkpoints.all_changes(
    before.checkpoints,
    ((group, name, _), _, now) => now?.run == (group, name),
  )
  kept_total = tx.keeps_rule("a run's total is the size of its files", adds_up and in_own_run)
  proved require kept_total
}

// ## Branches

fn guard_branches(before: State, after: State, edit tx: Tx) {
  keeps_origin = after.runs.all_changes(before.runs, ((group, _), was, now) => {
    run = now else return false
    if was is some(earlier) { return run.origin == earlier.origin }
    origin = run.origin else return true
    before.checkpoints.has((group, origin.run, origin.step))
      and after.branch_point(group, origin).is_branch_point
  })

  stays_marked = after.checkpoints.all_changes(before.checkpoints, (_, was, now) => {
    was?.is_branch_point != true or now?.is_branch_point == true
  })

  kept_origin = tx.keeps_rule("a branch's origin is marked for good", keeps_origin and stays_marked)
  proved require kept_origin
}

// ## Proposals, budgets and auto-thin

fn guard_budgets(before: State, after: State, edit tx: Tx) {
  by_lead = after.proposals.all_changes(before.proposals, ((group, _), _, now) => {
    now is none or before.is_lead(group, tx.user_id)
  })

  is_current = after.checkpoints.all_changes(
    before.checkpoints,
    ((group, name, _), _, _) => not after.proposals.has((group, name)),
  )
  kept_proposal = tx.keeps_rule(
    "a proposal is a lead's, and closes when a checkpoint changes",
    by_lead and is_current,
  )
  proved require kept_proposal

  as_proposed = after.runs.all_changes(before.runs, (key, was, now) => {
    was?.budget_bytes == now?.budget_bytes
      or (before.is_lead(key.0, tx.user_id) and now?.budget_bytes == before.proposed_budget(key))
  })

  kept_budget = tx.keeps_rule("only a lead sets a budget, and as proposed", as_proposed)
  proved require kept_budget

  may_set_limit = after.runs.all_changes(before.runs, ((group, _), was, now) => {
    was?.max_recompute_seconds == now?.max_recompute_seconds
      or (before.is_lead(group, tx.user_id)
        and (now?.max_recompute_seconds is none or was?.budget_bytes is not none))
  })

  kept_limit = tx.keeps_rule("only a lead sets auto-thin, on a run with a budget", may_set_limit)
  proved require kept_limit
}

fn State.proposed_budget(self, key: RunKey) -> ByteCount? {
  @proposals.read(key, proposal => proposal.budget_bytes)
}

// ## Bad files

fn guard_bad_files(before: State, after: State, edit tx: Tx) {
  State { checkpoints, bad_files, .. } = after

  marks_discard = bad_files.all_changes(before.bad_files, ((group, name, step, sha256), _, now) => {
    now is not none
      and before.is_lead(group, tx.user_id)
      and before.checkpoints.get((group, name, step))?.file?.sha256 == sha256
      and checkpoints.get((group, name, step))?.file is none
  })

  kept_mark = tx.keeps_rule("only a lead's discard marks a file as bad, for good", marks_discard)
  proved require kept_mark

  stays_out = checkpoints.all_changes(before.checkpoints, ((group, name, step), was, now) => {
    file = now?.file else return true
    was?.file == file or not bad_files.has(file_key((group, name), step, file))
  })

  kept_out = tx.keeps_rule("a bad file never comes back", stays_out)
  proved require kept_out
}

// ## Losing a file

fn guard_discards(before: State, after: State, edit tx: Tx) {
  State { checkpoints, .. } = after

  has_cause = checkpoints.all_changes(before.checkpoints, ((group, name, step), was, now) => {
    file = was?.file else return true
    if now?.file is not none { return true }

    key: RunKey = (group, name)
    if now?.discarded_for is some(uploaded) { return is_displaced(before, after, key, uploaded) }
    before.is_lead(group, tx.user_id)
      and (is_thinned_as_proposed(before, after, key, step)
        or is_discarded_as_bad(before, after, key, step, file))
  })

  tx.guard_rule("a file is discarded only as a lead accepted or allowed", has_cause)

  // Pins, branch points and a run's ends are guarded even against a wrong proposal. Checkpoint's
  // `where` isn't enough for a pin, since one change could both take it off and discard the file.
  keeps_marked = checkpoints.all_changes(before.checkpoints, (_, was, now) => {
    earlier = was else return true
    now?.file is not none or not (earlier.is_pinned or earlier.is_branch_point)
  })

  tx.guard_rule("pinned and branching checkpoints stay", keeps_marked)

  // Checkpoints are never forgotten, so this first walks the table as it was, which is faster.
  // That misses only an end that this change's upload has gone past.
  keeps_ends = checkpoints.all_changes(before.checkpoints, ((group, name, step), _, now) => {
    now?.file is not none
      or before.is_between_others((group, name), step)
      or after.is_between_others((group, name), step)
  })

  tx.guard_rule("a run's first and last checkpoints stay", keeps_ends)

  // An earlier change saved the proposal, so proofs about discards need `is_valid` to say that it's
  // still right. `keeps_ends` has no line, since `is_valid` itself says that a run has its ends.
  if not tx.skips_proof {
    proved require if before.is_valid() { has_cause }
    proved require if before.is_valid() { keeps_marked }

    // Auto-thin's limit is only proved, since a check would have to walk the whole run.
    proved require if before.is_valid() { after.keeps_recompute_limits(before) }
  }
}

// A file may go to make room for an upload. This says whether the step `uploaded` has just been
// stored, in a run that had auto-thin on and no room for it.
fn is_displaced(before: State, after: State, key: RunKey, uploaded: Step) -> Bool {
  run = before.runs.get(key) else return false
  added = after.checkpoints.get(step_key(key, uploaded)) else return false
  before.checkpoints.get(step_key(key, uploaded))?.file is none
    and run.max_recompute_seconds is not none
    and added.bytes() > run.room()
}

// A file may go when a lead accepts a proposal that lists it, which also sets the proposed budget.
fn is_thinned_as_proposed(before: State, after: State, key: RunKey, step: Step) -> Bool {
  before.proposes_to_discard(key, step)
    and after.runs.get(key)?.budget_bytes == before.proposed_budget(key)
}

// A file may go when a lead names it. It's then marked as bad, and no other checkpoint changes, nor
// the run's budget or limit.
fn is_discarded_as_bad(
  before: State,
  after: State,
  key: RunKey,
  step: Step,
  file: attachments.File,
) -> Bool {
  (was, now) = (before.runs.get(key), after.runs.get(key))
  after.bad_files.has(file_key(key, step, file))
    and was?.budget_bytes == now?.budget_bytes
    and was?.max_recompute_seconds == now?.max_recompute_seconds
    and after.checkpoints.all_changes(
      before.checkpoints,
      (other, _, _) => other == step_key(key, step),
    )
}

// This reads the proposal in place and searches by halves, since it's asked about each of its
// steps.
fn State.proposes_to_discard(self, key: RunKey, step: Step) -> Bool {
  claim if @proposals.row(key) is some(proposal) and is_ascending(proposal.discard) {
    result == proposal.discard.has(step)
  }

  is_listed = @proposals.read(key, proposal => {
    proposal.discard.get(proposal.discard.partition_point(other => other < step)) == step
  })

  is_listed == true
}
