// Who may do what. Every member of a group works with all of its runs, and its leads also manage
// its members and budgets.
import error
import ./state { RunKey, State }

// Shows that the caller is in this group. It can't be saved, so each read or change makes its own.
pub check Membership { pub readonly group: Text }

// Someone else's group gets 404, as if it didn't exist.
pub fn as_member(state: State, user_id: Str, group: Str) -> Membership {
  claim succeeds == (state.role(group, user_id) is not none)
  claim if succeeds { result.group == group }

  if state.role(group, user_id) is none { fail error.not_found("You aren't in such a group.") }
  Membership { group }
}

pub fn as_lead(state: State, user_id: Str, group: Str) -> Membership {
  claim succeeds == (state.role(group, user_id) == :lead)
  claim if succeeds { result.group == group }

  membership = as_member(state, user_id, group)
  if state.role(group, user_id) != :lead {
    fail error.forbidden("Only a lead of the group may do that.", code: "not_a_lead")
  }

  membership
}

pub fn Membership.find_run(self, state: State, name: Str) -> RunKey {
  claim if succeeds { result.0 == @group }

  key: RunKey = (@group, name)
  if not state.runs.has(key) { fail error.not_found("The group has no such run.") }
  key
}
