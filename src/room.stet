// Decides whether a run has room for an upload, and what to discard if a lead lets it thin itself.
import error
import ./choice { best_choice, Choice }
import ./history { ByteCount, Entry, max_number, Seconds, Step, upload_entry, with_entry }
import ./state { FoundRun, State }
import ./thinning { fits, recovers_within }

// Returns the thinning that makes room for this file, or none if it fits as it is.
pub fn thinning_for(
  state: State,
  run: FoundRun,
  step: Step,
  compute_seconds: Seconds,
  bytes: ByteCount,
) -> Choice? {
  // A file that fits is never refused, and discards nothing.
  claim if state.run_at(run.key) is some(saved) {
    (succeeds and result is none)
      == (saved.stored_bytes + bytes <= (saved.budget_bytes else max_number))
  }

  claim if succeeds and result is some(chosen) {
    state.may_thin_for(run.key, upload_entry(step, compute_seconds, bytes), chosen)
  }

  // With auto-thin on, it's refused only if no choice that keeps it meets both budget and limit.
  claim if fails
      and state.run_at(run.key) is some(saved)
      and saved.max_recompute_seconds is some(seconds) {
    any entries: [Entry] {
      state.has_history_with(run.key, upload_entry(step, compute_seconds, bytes), entries)
        and every other: [Bool] {
          if fits(entries, other, saved.budget_bytes else max_number) {
            not recovers_within(entries, other, seconds)
          }
        }
    }
  }

  row = run.row(state)
  if bytes <= row.room() { return none }

  limit = row.max_recompute_seconds
    else fail error.conflict("The run's budget has {row.room()} bytes left.", code: "over_budget")

  upload = upload_entry(step, compute_seconds, bytes)
  history = with_entry(run.history(state), upload)
  prove state.has_history_with(run.key, upload, history)
  budget = row.budget_bytes else max_number
  choice = best_choice(history, budget) catch e {
    fail error.conflict(
      "This file and those that must stay need {e.needed_bytes} bytes, and the budget is {budget}.",
      code: "over_budget",
    )
  }

  if choice.worst_recompute_seconds > limit {
    fail error.conflict(
      "Making room would leave a recomputation of {choice.worst_recompute_seconds} seconds.",
      code: "over_recompute_limit",
    )
  }

  choice
}
