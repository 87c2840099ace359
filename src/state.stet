// The stored data, and the rules that it follows. Rows are kept in memory, and each change is
// synced to a log on disk before its response is sent.
part access, changes, lookups, privacy, validity

import error
import json { Json }
import server/attachments
import server/http { SignedIn, Staff }
import server/saved_state { Tx }
import server/store
import ./choice { Choice, is_right }
import ./history {
  ByteCount, Entry, has_ascending_steps, is_ascending, max_number, Seconds, Step, upload_entry,
}

const name_characters = ascii_set_where(c => c is 'a'..='z' | '0'..='9' | '-' | '_')

// The name of a group or a run, which goes in a path as it is.
pub type Name = Text
  where 1 <= it.size <= 100 and it.bytes.all(c => name_characters.has(c)),
    "must be 1 to 100 lower-case letters, digits, hyphens or underscores"

pub type Role = lead | engineer
pub Role is Json

pub type RunKey = (Text, Text)  // the group, and the name of the run
pub type StepKey = (Text, Text, Step)

pub fn step_key(run: RunKey, step: Step) -> StepKey { (run.0, run.1, step) }

type FileKey = (Text, Text, Step, Text)  // a step's key, and the SHA-256 of a file that it held

fn file_key(run: RunKey, step: Step, file: attachments.File) -> FileKey {
  (run.0, run.1, step, file.sha256)
}

// The checkpoint that a run branched from, which belongs to another run of the same group.
pub data Origin is Json { run: Name, step: Step }

// A run has no budget until a lead gives it one. While it has `max_recompute_seconds`, an upload
// may thin it to make room, if no step would then cost more than that to recover.
pub data Run {
  origin: Origin? = none,
  budget_bytes: ByteCount? = none,
  stored_bytes: ByteCount = 0,
  max_recompute_seconds: Seconds? = none,
} where stored_bytes <= (budget_bytes else max_number)

pub fn Run.room(self) -> Int { (@budget_bytes else max_number) - @stored_bytes }

// `compute_seconds` is all the computing time that was spent to reach this step. `run` repeats
// part of the row's key, because the rule that adds up each run's files sees only rows. `file`
// is none once it has been discarded. If an upload displaced it, `discarded_for` is that one's
// step.
pub data Checkpoint {
  run: RunKey,
  compute_seconds: Seconds,
  file: attachments.File?,
  is_pinned: Bool = false,
  is_branch_point: Bool = false,
  discarded_for: Step? = none,
} where file is not none or not (is_pinned or is_branch_point)

pub fn Checkpoint.bytes(self) -> Size { @file?.blob.size else 0 }

pub fn Checkpoint.entry(self, step: Step) -> Entry {
  Entry {
    step,
    compute_seconds: @compute_seconds,
    bytes: @bytes(),
    is_stored: @file is not none,
    is_pinned: @is_pinned,
    is_branch_point: @is_branch_point,
  }
}

// A choice that waits for a lead to accept it. It repeats Choice's fields, since that's how it's
// both saved and sent.
pub data Proposal is Json {
  id: Text,
  budget_bytes: ByteCount,
  retained_bytes: ByteCount,
  worst_recompute_seconds: Seconds,
  retain: List<Step>,
  discard: List<Step>,
}

pub fn Proposal.new(id: Str, take choice: Choice) -> Proposal {
  claim identical(result.choice(), old choice)

  Choice { budget_bytes, retained_bytes, worst_recompute_seconds, retain, discard } = take choice
  Proposal { id, budget_bytes, retained_bytes, worst_recompute_seconds, retain, discard }
}

pub spec fn Proposal.choice(self) -> Choice {
  Proposal { budget_bytes, retained_bytes, worst_recompute_seconds, retain, discard, .. } = self
  Choice { budget_bytes, retained_bytes, worst_recompute_seconds, retain, discard }
}

// A group has no row of its own. It exists once it has a member. `bad_files` has the size of each
// file that a lead has discarded by name. Routes reach these tables only through access.stet.
pub type State {
  roles: store.Table<(Text, Text), Role> = store.Table(),  // by group and member id
  runs: store.Table<RunKey, Run> = store.Table(),
  checkpoints: store.Table<StepKey, Checkpoint> = store.Table(),
  proposals: store.Table<RunKey, Proposal> = store.Table(),
  bad_files: store.Table<FileKey, Size> = store.Table(),
}

pub State is store.Tables

pub const database = saved_state.Database<State>.new()

// The account role of an admin, who may create groups.
pub const admin_role = 1

fn State.has_group(self, group: Str) -> Bool { @roles.count_under(group) > 0 }

fn State.role(self, group: Str, user_id: Str) -> Role? {
  // The rules, the checks and their claims all call this, so they'd share a mistake in it.
  claim result == @roles.row((group, user_id))

  @roles.get((group, user_id))
}

fn State.has_lead(self, group: Str) -> Bool {
  claim result == any id: Text { @roles.row((group, id)) == :lead }

  for row in @roles.all().under(group) {
    if row.value() == :lead {
      prove @roles.row((group, row.key().1)) == :lead
      return true
    }
  }

  false
}

fn State.run(self, key: RunKey) -> Run { @runs.get(key) else panic("runs are never removed") }

pub spec fn State.run_at(self, key: RunKey) -> Run? { @runs.row(key) }

pub spec fn State.origin_of(self, key: RunKey) -> Origin? { @runs.row(key)?.origin }

pub spec fn State.checkpoint_at(self, key: RunKey, step: Step) -> Checkpoint? {
  @checkpoints.row((key.0, key.1, step))
}

// The history has an entry for each of the run's checkpoints and no others, in order of step.
pub spec fn State.has_history(self, key: RunKey, history: [Entry]) -> Bool {
  has_ascending_steps(history)
    and (every entry in history {
      @checkpoint_at(key, entry.step) is some(row) and row.is_described_by(entry)
    })
    and every step: Step {
      if @checkpoint_at(key, step) is not none {
        any entry in history { entry.step == step }
      }
    }
}

// The history is the run's as it would be with `added` in place of whatever is at its step.
pub spec fn State.has_history_with(self, key: RunKey, added: Entry, history: [Entry]) -> Bool {
  has_ascending_steps(history)
    and history.has(added)
    and (every entry in history {
      if entry.step == added.step {
        entry == added
      } else {
        @checkpoint_at(key, entry.step) is some(row) and row.is_described_by(entry)
      }
    })
    and every step: Step {
      if @checkpoint_at(key, step) is not none {
        any entry in history { entry.step == step }
      }
    }
}

pub spec fn Checkpoint.is_described_by(self, entry: Entry) -> Bool {
  entry.compute_seconds == @compute_seconds
    and entry.is_stored == (@file is not none)
    and entry.bytes == (@file?.blob.size else 0)
    and entry.is_pinned == @is_pinned
    and entry.is_branch_point == @is_branch_point
}

fn State.branch_point(self, group: Str, origin: Origin) -> Checkpoint {
  @checkpoints.get((group, origin.run, origin.step)) else panic("checkpoints are never forgotten")
}

// Whether this computing time is between those of the step's neighbors. Uploads may finish in any
// order, so there can be one on each side. A branch goes on from its origin's step and time.
fn State.is_in_order(self, key: RunKey, step: Step, compute_seconds: Seconds) -> Bool {
  if @run(key).origin is some(origin) {
    starting_seconds = @branch_point(key.0, origin).compute_seconds
    if step <= origin.step or compute_seconds < starting_seconds { return false }
  }

  earlier = @checkpoints.all().under(key).before(step_key(key, step)).reversed().limit(1).values()
  later = @checkpoints.all().under(key).after(step_key(key, step)).limit(1).values()
  earlier.all(other => other.compute_seconds <= compute_seconds)
    and later.all(other => compute_seconds <= other.compute_seconds)
}

fn State.is_between_others(self, key: RunKey, step: Step) -> Bool {
  claim result == @is_inside(key, step)

  first = @checkpoints.all().under(key).first() else return false
  last = @checkpoints.all().under(key).reversed().first() else return false
  first.key().2 < step < last.key().2
}

// This reads the proposal in place and searches by halves, since it's asked about each of its
// steps.
fn State.proposes_to_discard(self, key: RunKey, step: Step) -> Bool {
  claim if @proposals.row(key) is some(proposal) and is_ascending(proposal.discard) {
    result == proposal.discard.has(step)
  }

  is_listed = @proposals.read(key, proposal => {
    proposal.discard.get(proposal.discard.partition_point(other => other < step)) == step
  })

  is_listed == true
}

fn State.proposed_budget(self, key: RunKey) -> ByteCount? {
  @proposals.read(key, proposal => proposal.budget_bytes)
}

// Whether this step has been uploaded since `before`, when its run had auto-thin on and no room.
fn State.has_thinning_upload(self, before: State, key: RunKey, step: Step) -> Bool {
  run = before.runs.get(key) else return false
  added = @checkpoints.get(step_key(key, step)) else return false
  before.checkpoints.get(step_key(key, step))?.file is none
    and run.max_recompute_seconds is not none
    and added.bytes() > run.room()
}

// Whether no other checkpoint has changed since `before`, and nor has this run's budget or limit.
fn State.has_changed_only(self, before: State, key: RunKey, step: Step) -> Bool {
  (was, now) = (before.runs.get(key), @runs.get(key))
  was?.budget_bytes == now?.budget_bytes
    and was?.max_recompute_seconds == now?.max_recompute_seconds
    and @checkpoints.all_changes(before.checkpoints, (other, _, _) => other == step_key(key, step))
}

pub State is saved_state.Stored {
  keeps_members = true
  keeps_files = true

  // This runs after every change, whichever route made it. If a rule is broken, nothing is saved.
  // Those with a `proved require` are also proved never to be broken, by any route.
  fn rules(before: State, after: State, edit tx: Tx) {
    // A new table won't compile until it's listed here.
    State { roles, runs, checkpoints, proposals, bad_files } = after

    may_set_roles = roles.all_changes(before.roles, ((group, _), _, _) => {
      if before.has_group(group) {
        before.role(group, tx.user_id) == :lead
      } else {
        tx.role >= admin_role
      }
    })

    kept_roles =
      tx.keeps_rule("an admin creates a group, and then only its leads set roles", may_set_roles)
    proved require kept_roles

    has_lead = roles.all_changes(before.roles, ((group, _), _, _) => after.has_lead(group))
    kept_lead = tx.keeps_rule("a group always has a lead", has_lead)
    proved require kept_lead

    by_member = runs.all_changes(
      before.runs,
      ((group, _), _, _) => before.role(group, tx.user_id) is not none,
    )
      and checkpoints.all_changes(
        before.checkpoints,
        ((group, _, _), _, _) => before.role(group, tx.user_id) is not none,
      )
      and proposals.all_changes(
        before.proposals,
        ((group, _), _, _) => before.role(group, tx.user_id) is not none,
      )
    kept_by_member = tx.keeps_rule("only a group's members change its runs", by_member)
    proved require kept_by_member

    is_unaltered = checkpoints.all_changes(before.checkpoints, (_, was, now) => {
      earlier = was else return true
      now is some(later)
        and later.compute_seconds == earlier.compute_seconds
        and (later.file == earlier.file or later.file is none or earlier.file is none)
    })

    kept_unaltered = tx.keeps_rule("a checkpoint is never altered or forgotten", is_unaltered)
    proved require kept_unaltered

    keeps_origin = runs.all_changes(before.runs, ((group, _), was, now) => {
      run = now else return false
      if was is some(earlier) { return run.origin == earlier.origin }
      origin = run.origin else return true
      before.checkpoints.has((group, origin.run, origin.step))
        and after.branch_point(group, origin).is_branch_point
    })

    stays_marked = checkpoints.all_changes(before.checkpoints, (_, was, now) => {
      was?.is_branch_point != true or now?.is_branch_point == true
    })

    kept_origin =
      tx.keeps_rule("a branch's origin is marked for good", keeps_origin and stays_marked)
    proved require kept_origin

    // Walking a table is slow once a change has edited many of its rows, as a thinning does. So
    // this skips the times that were already there.
    in_order = checkpoints.all_changes(before.checkpoints, ((group, name, step), was, now) => {
      checkpoint = now else return false
      was?.compute_seconds == checkpoint.compute_seconds
        or after.is_in_order((group, name), step, checkpoint.compute_seconds)
    })

    tx.guard_rule("computing time never goes back", in_order)

    adds_up = checkpoints.totals_match(
      before.checkpoints,
      key: checkpoint => checkpoint.run,
      amount: checkpoint => checkpoint.bytes(),
      totals: runs,
      totals_before: before.runs,
      total: run => run.stored_bytes,
    )
    in_own_run = checkpoints.all_changes(
      before.checkpoints,
      ((group, name, _), _, now) => now?.run == (group, name),
    )
    kept_total = tx.keeps_rule("a run's total is the size of its files", adds_up and in_own_run)
    proved require kept_total

    by_lead = proposals.all_changes(before.proposals, ((group, _), _, now) => {
      now is none or before.role(group, tx.user_id) == :lead
    })

    is_current = checkpoints.all_changes(
      before.checkpoints,
      ((group, name, _), _, _) => not proposals.has((group, name)),
    )
    kept_proposal = tx.keeps_rule(
      "a proposal is a lead's, and closes when a checkpoint changes",
      by_lead and is_current,
    )
    proved require kept_proposal

    as_proposed = runs.all_changes(before.runs, (key, was, now) => {
      was?.budget_bytes == now?.budget_bytes
        or (before.role(key.0, tx.user_id) == :lead
          and now?.budget_bytes == before.proposed_budget(key))
    })

    kept_budget = tx.keeps_rule("only a lead sets a budget, and as proposed", as_proposed)
    proved require kept_budget

    may_set_limit = runs.all_changes(before.runs, ((group, _), was, now) => {
      was?.max_recompute_seconds == now?.max_recompute_seconds
        or (before.role(group, tx.user_id) == :lead
          and (now?.max_recompute_seconds is none or was?.budget_bytes is not none))
    })

    kept_limit = tx.keeps_rule("only a lead sets auto-thin, on a run with a budget", may_set_limit)
    proved require kept_limit

    marks_discard = bad_files.all_changes(
      before.bad_files,
      ((group, name, step, sha256), _, now) => {
        now is not none
          and before.role(group, tx.user_id) == :lead
          and before.checkpoints.get((group, name, step))?.file?.sha256 == sha256
          and checkpoints.get((group, name, step))?.file is none
      },
    )

    kept_mark = tx.keeps_rule("only a lead's discard marks a file as bad, for good", marks_discard)
    proved require kept_mark

    stays_out = checkpoints.all_changes(before.checkpoints, ((group, name, step), was, now) => {
      file = now?.file else return true
      was?.file == file or not bad_files.has((group, name, step, file.sha256))
    })

    kept_out = tx.keeps_rule("a bad file never comes back", stays_out)
    proved require kept_out

    may_discard = checkpoints.all_changes(before.checkpoints, ((group, name, step), was, now) => {
      file = was?.file else return true
      if now?.file is not none { return true }
      if now?.discarded_for is some(uploaded) {
        return after.has_thinning_upload(before, (group, name), uploaded)
      }

      is_accepted = before.proposes_to_discard((group, name), step)
        and runs.get((group, name))?.budget_bytes == before.proposed_budget((group, name))
      before.role(group, tx.user_id) == :lead
        and (is_accepted
          or (bad_files.has((group, name, step, file.sha256))
            and after.has_changed_only(before, (group, name), step)))
    })

    tx.guard_rule("a file is discarded only as a lead accepted or allowed", may_discard)

    // These two don't rely on the proposal being right. Checkpoint's `where` isn't enough for the
    // first, since one change could both unpin a checkpoint and discard it.
    keeps_marked = checkpoints.all_changes(before.checkpoints, (_, was, now) => {
      earlier = was else return true
      now?.file is not none or not (earlier.is_pinned or earlier.is_branch_point)
    })

    tx.guard_rule("pinned and branching checkpoints stay", keeps_marked)

    // Checkpoints are never forgotten, so this first walks the table as it was, which is faster.
    // That misses only an end that this change's upload has gone past.
    keeps_ends = checkpoints.all_changes(before.checkpoints, ((group, name, step), _, now) => {
      now?.file is not none
        or before.is_between_others((group, name), step)
        or after.is_between_others((group, name), step)
    })

    tx.guard_rule("a run's first and last checkpoints stay", keeps_ends)

    // Those three rest on the proposal, which an earlier change saved. `is_valid` says that it's
    // still right, and that a run has its first and last checkpoints.
    if not tx.skips_proof {
      proved require if before.is_valid() { after.is_valid() }
      proved require if before.is_valid() { may_discard }
      proved require if before.is_valid() { keeps_marked }

      // This one is only proved, since a check would have to walk the whole run.
      proved require if before.is_valid() { after.keeps_recompute_limits(before) }
    }
  }
}
