// Proves that what access.stet and lookups.stet tell a route never depends on a group that the
// caller isn't in. Nothing calls this code. When you add a lookup, add it here too.
part of state

// The two states may differ in any way, as long as this group's rows are the same in both.
spec fn State.agrees_on(self, other: State, group: Text) -> Bool {
  (every id: Text { @roles.row((group, id)) == other.roles.row((group, id)) })
    and every name: Text {
      identical(@runs.row((group, name)), other.runs.row((group, name)))
        and identical(@proposals.row((group, name)), other.proposals.row((group, name)))
        and every step: Step {
          identical(
            @checkpoints.row((group, name, step)),
            other.checkpoints.row((group, name, step)),
          )
            and every sha256: Text {
              @bad_files.row((group, name, step, sha256))
                == other.bad_files.row((group, name, step, sha256))
            }
        }
    }
}

type Outcome<T> = answered(T) | refused(error.Error)

fn outcome<T>(ask: fn() -> T fails error.Error) -> Outcome<T> {
  :answered(ask() catch refusal { return :refused(refusal) })
}

// An outsider gets the same refusal whatever is stored, and whether or not the group exists.
pub fn refusal_tells_nothing(
  a: State,
  b: State,
  caller: SignedIn<Text>,
  tx: Tx,
  group: Text,
) -> ProofOnly<Bool> fails nothing {
  claim result

  if [caller.id, tx.user_id].any(id => a.roles.has((group, id)) or b.roles.has((group, id))) {
    return proof_only(true)
  }

  in_a = (
    outcome(() => a.as_reader(caller, group).group),
    outcome(() => a.as_member(tx, group).group),
    outcome(() => a.as_lead(tx, group).group),
  )
  in_b = (
    outcome(() => b.as_reader(caller, group).group),
    outcome(() => b.as_member(tx, group).group),
    outcome(() => b.as_lead(tx, group).group),
  )
  proof_only(identical(in_a, in_b))
}

// What a member is told of a run, or why they're refused, is the same whatever other groups store.
// The lists and counts aren't here. Each claims that it's of this group's rows. That
// `is_in_order` looks only at its own run is just tested.
pub fn answers_ignore_other_groups(
  a: State,
  b: State,
  member: Membership,
  name: Text,
  step: Step,
  file: attachments.File,
) -> ProofOnly<Bool> fails nothing {
  claim result

  (in_a, in_b) = (answers(a, member, name, step, file), answers(b, member, name, step, file))
  proof_only(not a.agrees_on(b, member.group) or identical(in_a, in_b))
}

data RunAnswers {
  key: RunKey,
  row: Run,
  origin: (RunKey, Checkpoint)?,
  checkpoint: Checkpoint?,
  stored: Outcome<Checkpoint>,
  is_bad_file: Bool,
  proposal: Proposal?,
}

fn answers(
  state: State,
  member: Membership,
  name: Text,
  step: Step,
  file: attachments.File,
) -> (Role?, Bool, Bool, Outcome<RunAnswers>) {
  (
    member.role_of(state, name),
    member.has_lead(state),
    member.has_run(state, name),
    outcome(() => {
      run = member.find_run(state, name)
      row = run.row(state)
      RunAnswers {
        key: run.key,
        row,
        origin: row.origin.map(origin => (run.parent(origin).key, run.branch_point(state, origin))),
        checkpoint: run.checkpoint(state, step),
        stored: outcome(() => run.stored_checkpoint(state, step)),
        is_bad_file: run.is_bad_file(state, step, file),
        proposal: run.proposal(state),
      }
    }),
  )
}
