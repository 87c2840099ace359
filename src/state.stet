// The stored data. Rows are kept in memory, and each change is synced to a log on disk before its
// response is sent.
part access, changes, lookups, privacy, state_rules, validity

import error
import json { Json }
import server/attachments
import server/http { SignedIn, Staff }
import server/saved_state { Tx }
import server/store
import ./choice { Choice, is_right }
import ./history {
  ByteCount, Entry, has_ascending_steps, is_ascending, max_number, Seconds, Step, upload_entry,
}

const name_characters = ascii_set_where(c => c is 'a'..='z' | '0'..='9' | '-' | '_')

// The name of a group or a run, which goes in a path as it is.
pub type Name = Text
  where 1 <= it.size <= 100 and it.bytes.all(c => name_characters.has(c)),
    "must be 1 to 100 lower-case letters, digits, hyphens or underscores"

pub type Role = lead | engineer
pub Role is Json

pub type RunKey = (Text, Text)  // the group, and the name of the run
pub type StepKey = (Text, Text, Step)

pub fn step_key(run: RunKey, step: Step) -> StepKey { (run.0, run.1, step) }

type FileKey = (Text, Text, Step, Text)  // a step's key, and the SHA-256 of a file that it held

fn file_key(run: RunKey, step: Step, file: attachments.File) -> FileKey {
  // The rules and the code that they check both call this, so they'd share a mistake in it.
  claim result == (run.0, run.1, step, file.sha256)

  (run.0, run.1, step, file.sha256)
}

// The checkpoint that a run branched from, which belongs to another run of the same group.
pub data Origin is Json { run: Name, step: Step }

// A run has no budget until a lead gives it one. While it has `max_recompute_seconds`, an upload
// may thin it to make room, if no step would then cost more than that to recover.
pub data Run {
  origin: Origin? = none,
  budget_bytes: ByteCount? = none,
  stored_bytes: ByteCount = 0,
  max_recompute_seconds: Seconds? = none,
} where stored_bytes <= (budget_bytes else max_number)

pub fn Run.room(self) -> Int { (@budget_bytes else max_number) - @stored_bytes }

// `compute_seconds` is all the computing time that was spent to reach this step. `run` repeats
// part of the row's key, because the rule that adds up each run's files sees only rows. `file`
// is none once it has been discarded. If an upload displaced it, `discarded_for` is that one's
// step.
pub data Checkpoint {
  run: RunKey,
  compute_seconds: Seconds,
  file: attachments.File?,
  is_pinned: Bool = false,
  is_branch_point: Bool = false,
  discarded_for: Step? = none,
} where file is not none or not (is_pinned or is_branch_point)

pub fn Checkpoint.bytes(self) -> Size { @file?.blob.size else 0 }

pub fn Checkpoint.entry(self, step: Step) -> Entry {
  Entry {
    step,
    compute_seconds: @compute_seconds,
    bytes: @bytes(),
    is_stored: @file is not none,
    is_pinned: @is_pinned,
    is_branch_point: @is_branch_point,
  }
}

// A choice that waits for a lead to accept it. It repeats Choice's fields, since that's how it's
// both saved and sent.
pub data Proposal is Json {
  id: Text,
  budget_bytes: ByteCount,
  retained_bytes: ByteCount,
  worst_recompute_seconds: Seconds,
  retain: List<Step>,
  discard: List<Step>,
}

pub fn Proposal.new(id: Str, take choice: Choice) -> Proposal {
  claim identical(result.choice(), old choice)

  Choice { budget_bytes, retained_bytes, worst_recompute_seconds, retain, discard } = take choice
  Proposal { id, budget_bytes, retained_bytes, worst_recompute_seconds, retain, discard }
}

pub spec fn Proposal.choice(self) -> Choice {
  Proposal { budget_bytes, retained_bytes, worst_recompute_seconds, retain, discard, .. } = self
  Choice { budget_bytes, retained_bytes, worst_recompute_seconds, retain, discard }
}

// A group has no row of its own. It exists once it has a member. `bad_files` has the size of each
// file that a lead has discarded by name. Routes reach these tables only as access.stet says.
pub type State {
  roles: store.Table<(Text, Text), Role> = store.Table(),  // by group and member id
  runs: store.Table<RunKey, Run> = store.Table(),
  checkpoints: store.Table<StepKey, Checkpoint> = store.Table(),
  proposals: store.Table<RunKey, Proposal> = store.Table(),
  bad_files: store.Table<FileKey, Size> = store.Table(),
}

pub State is store.Tables

pub const database = saved_state.Database<State>.new()

// The account role of an admin, who may create groups.
pub const admin_role = 1

fn State.has_group(self, group: Str) -> Bool { @roles.count_under(group) > 0 }

fn State.role(self, group: Str, user_id: Str) -> Role? {
  // The rules, the checks and their claims all call this, so they'd share a mistake in it.
  claim result == @roles.row((group, user_id))

  @roles.get((group, user_id))
}

fn State.is_member(self, group: Str, user_id: Str) -> Bool { @role(group, user_id) is not none }

fn State.is_lead(self, group: Str, user_id: Str) -> Bool { @role(group, user_id) == :lead }

fn State.has_lead(self, group: Str) -> Bool {
  claim result == any id: Text { @roles.row((group, id)) == :lead }

  for row in @roles.all().under(group) {
    if row.value() == :lead {
      prove @roles.row((group, row.key().1)) == :lead
      return true
    }
  }

  false
}

fn State.run(self, key: RunKey) -> Run { @runs.get(key) else panic("runs are never removed") }

pub spec fn State.run_at(self, key: RunKey) -> Run? { @runs.row(key) }

pub spec fn State.origin_of(self, key: RunKey) -> Origin? { @runs.row(key)?.origin }

pub spec fn State.checkpoint_at(self, key: RunKey, step: Step) -> Checkpoint? {
  @checkpoints.row((key.0, key.1, step))
}

// The history has an entry for each of the run's checkpoints and no others, in order of step.
pub spec fn State.has_history(self, key: RunKey, history: [Entry]) -> Bool {
  has_ascending_steps(history)
    and (every entry in history {
      @checkpoint_at(key, entry.step) is some(row) and row.is_described_by(entry)
    })
    and every step: Step {
      if @checkpoint_at(key, step) is not none {
        any entry in history { entry.step == step }
      }
    }
}

// The history is the run's as it would be with `added` in place of whatever is at its step.
pub spec fn State.has_history_with(self, key: RunKey, added: Entry, history: [Entry]) -> Bool {
  has_ascending_steps(history)
    and history.has(added)
    and (every entry in history {
      if entry.step == added.step {
        entry == added
      } else {
        @checkpoint_at(key, entry.step) is some(row) and row.is_described_by(entry)
      }
    })
    and every step: Step {
      if @checkpoint_at(key, step) is not none {
        any entry in history { entry.step == step }
      }
    }
}

pub spec fn Checkpoint.is_described_by(self, entry: Entry) -> Bool {
  entry.compute_seconds == @compute_seconds
    and entry.is_stored == (@file is not none)
    and entry.bytes == (@file?.blob.size else 0)
    and entry.is_pinned == @is_pinned
    and entry.is_branch_point == @is_branch_point
}

fn State.branch_point(self, group: Str, origin: Origin) -> Checkpoint {
  @checkpoints.get((group, origin.run, origin.step)) else panic("checkpoints are never forgotten")
}

// Whether this computing time is between those of the step's neighbors. Uploads may finish in any
// order, so there can be one on each side. A branch goes on from its origin's step and time.
fn State.is_in_order(self, key: RunKey, step: Step, compute_seconds: Seconds) -> Bool {
  if @run(key).origin is some(origin) {
    starting_seconds = @branch_point(key.0, origin).compute_seconds
    if step <= origin.step or compute_seconds < starting_seconds { return false }
  }

  earlier = @checkpoints.all().under(key).before(step_key(key, step)).reversed().limit(1).values()
  later = @checkpoints.all().under(key).after(step_key(key, step)).limit(1).values()
  earlier.all(other => other.compute_seconds <= compute_seconds)
    and later.all(other => compute_seconds <= other.compute_seconds)
}

fn State.is_between_others(self, key: RunKey, step: Step) -> Bool {
  claim result == @is_inside(key, step)

  first = @checkpoints.all().under(key).first() else return false
  last = @checkpoints.all().under(key).reversed().first() else return false
  first.key().2 < step < last.key().2
}

pub State is saved_state.Stored {
  keeps_members = true
  keeps_files = true

  // This runs after every change. The rules themselves are in state_rules.stet.
  fn rules(before: State, after: State, edit tx: Tx) {
    // A new table won't compile until it's listed here, as a reminder to give it rules.
    State { roles: _, runs: _, checkpoints: _, proposals: _, bad_files: _ } = after

    guard_groups(before, after, edit tx)
    guard_checkpoints(before, after, edit tx)
    guard_branches(before, after, edit tx)
    guard_budgets(before, after, edit tx)
    guard_bad_files(before, after, edit tx)
    guard_discards(before, after, edit tx)
    if not tx.skips_proof {
      proved require if before.is_valid() { after.is_valid() }
    }
  }
}
