// The stored data, and the rules that it follows. Rows are kept in memory, and each change is
// synced to a log on disk before its response is sent.
import json { Json }
import server/saved_state { Tx }
import server/store

const name_characters = ascii_set_where(c => c is 'a'..='z' | '0'..='9' | '-' | '_')

// The name of a group or a run, which goes in a path as it is.
pub type Name = Text
  where 1 <= it.size <= 100 and it.bytes.all(c => name_characters.has(c)),
    "must be 1 to 100 lower-case letters, digits, hyphens or underscores"

pub type Role = lead | engineer
pub Role is Json

pub type RunKey = (Text, Text)  // the group, and the name of the run

pub data Run { stored_bytes: Int = 0 }

// A group has no row of its own. It exists once it has a member.
pub type State {
  pub roles: store.Table<(Text, Text), Role> = store.Table(),  // by group and member id
  pub runs: store.Table<RunKey, Run> = store.Table(),
}

pub State is store.Tables

pub const database = saved_state.Database<State>.new()

// The account role of an admin, who may create groups.
pub const admin_role = 1

pub fn State.has_group(self, group: Str) -> Bool { @roles.count_under(group) > 0 }

pub fn State.role(self, group: Str, user_id: Str) -> Role? { @roles.get((group, user_id)) }

pub fn State.has_lead(self, group: Str) -> Bool { @roles.all().under(group).values().has(:lead) }

pub fn State.run(self, key: RunKey) -> Run { @runs.get(key) else panic("runs are never removed") }

pub State is saved_state.Stored {
  keeps_members = true

  // This runs after every change, whichever route made it. If a rule is broken, nothing is saved.
  fn rules(before: State, after: State, edit tx: Tx) {
    // A new table won't compile until it's listed here.
    State { roles, runs } = after

    may_set_roles = roles.all_changes(before.roles, ((group, _), _, _) => {
      if before.has_group(group) {
        before.role(group, tx.user_id) == :lead
      } else {
        tx.role >= admin_role
      }
    })

    tx.guard_rule("an admin creates a group, and then only its leads set roles", may_set_roles)

    has_lead = roles.all_changes(before.roles, ((group, _), _, _) => after.has_lead(group))
    tx.guard_rule("a group always has a lead", has_lead)

    by_member = runs.all_changes(
      before.runs,
      ((group, _), _, _) => before.role(group, tx.user_id) is not none,
    )
    tx.guard_rule("only a group's members change its runs", by_member)
  }
}
