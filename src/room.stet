// Decides whether a run has room for an upload, and what to discard if a lead lets it thin itself.
import error
import ./history { ByteCount, Entry, max_number, Seconds, Step, with_entry }
import ./proposals { proposal_for }
import ./state { FoundRun, Proposal, State }

// Returns the thinning that makes room for this file, or none if it fits as it is. It's a proposal
// that's never saved, so it needs no id.
pub fn thinning_for(
  state: State,
  run: FoundRun,
  step: Step,
  compute_seconds: Seconds,
  bytes: ByteCount,
) -> Proposal? {
  // A file that fits is never refused, and discards nothing.
  claim (succeeds and result is none)
    == (run.row(state).stored_bytes + bytes <= (run.row(state).budget_bytes else max_number))

  row = run.row(state)
  if bytes <= row.room() { return none }

  limit = row.max_recompute_seconds
    else fail error.conflict("The run's budget has {row.room()} bytes left.", code: "over_budget")

  // The upload counts as pinned, so that it can't displace itself.
  history = with_entry(run.history(state), Entry { step, compute_seconds, bytes, is_pinned: true })
  budget = row.budget_bytes else max_number
  choice = proposal_for(history, budget, id: "") catch e {
    fail error.conflict(
      "This file and those that must stay need {e.needed_bytes} bytes, and the budget is {budget}.",
      code: "over_budget",
    )
  }

  if choice.worst_recompute_seconds > limit {
    fail error.conflict(
      "Making room would leave a step that takes {choice.worst_recompute_seconds} seconds to recompute.",
      code: "over_recompute_limit",
    )
  }

  choice
}
