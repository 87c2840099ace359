// Who may do what. Every member of a group works with all of its runs, and its leads also manage
// its members and budgets.
//
// State's tables are private, so a route can reach them only through lookups.stet and changes.stet.
// Apart from founding a group, each function there takes a `Membership` or a `FoundRun`, and stays
// within its group. Only this file makes those, so a route that leaves out the check doesn't
// compile.
part of state

// Shows that the caller is in this group. It can't be saved, so each read or change makes its own.
pub check Membership { pub readonly group: Text }

// Shows that the caller is in this run's group.
pub check FoundRun { pub readonly key: RunKey }

// Someone else's group gets 404, as if it didn't exist.
pub fn not_in_group() -> error.Error { error.not_found("You aren't in such a group.") }

// This is private so that a route can't choose whose id to pass.
fn State.admit(self, user_id: Str, group: Str) -> Membership {
  if not @is_member(group, user_id) { fail not_in_group() }
  Membership { group }
}

pub fn State.as_reader(self, caller: SignedIn<Text>, group: Str) -> Membership {
  claim succeeds == (@role(group, caller.id) is not none)
  claim if succeeds { result.group == group }

  @admit(caller.id, group)
}

pub fn State.as_member(self, tx: Tx, group: Str) -> Membership {
  claim succeeds == (@role(group, tx.user_id) is not none)
  claim if succeeds { result.group == group }

  @admit(tx.user_id, group)
}

pub fn State.as_lead(self, tx: Tx, group: Str) -> Membership {
  claim succeeds == (@role(group, tx.user_id) == :lead)
  claim if succeeds { result.group == group }

  membership = @admit(tx.user_id, group)
  if not @is_lead(group, tx.user_id) {
    fail error.forbidden("Only a lead of the group may do that.", code: "not_a_lead")
  }

  membership
}

pub fn Membership.find_run(self, state: State, name: Str) -> FoundRun {
  claim if succeeds { result.key.0 == @group and result.key.1 == name }

  if not @has_run(state, name) { fail error.not_found("The group has no such run.") }
  FoundRun { key: (@group, name) }
}

// The run that this one branched from, which is in the same group.
pub fn FoundRun.parent(self, origin: Origin) -> FoundRun {
  claim result.key.0 == @key.0 and result.key.1 == origin.run

  FoundRun { key: (@key.0, origin.run) }
}
