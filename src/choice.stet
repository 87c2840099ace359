// Turns thinning.stet's plan into the steps and figures that callers are shown. A lead's proposal
// and an upload that needs room both choose their files this way.
part choice_rules

import ./history { ByteCount, Entry, is_ascending, Seconds, Step }
import ./thinning { fits, recovers_within }

// The steps whose files would stay and go, if a run were thinned to this budget.
pub data Choice {
  budget_bytes: ByteCount,
  retained_bytes: ByteCount,
  worst_recompute_seconds: Seconds,
  retain: List<Step>,
  discard: List<Step>,
}

pub fn best_choice(history: [Entry], budget_bytes: ByteCount) -> Choice {
  claim if succeeds {
    is_right(result, history) and result.budget_bytes == budget_bytes
  }

  // A budget is refused only if no allowed choice fits it.
  claim if fails {
    every other: [Bool] { not fits(history, other, budget_bytes) }
  }

  plan = thinning.plan(history, budget_bytes)
  var retain = List<Step>(), discard = List<Step>()
  for at, entry in history {
    invariant every i in 0..history.size {
      retain.has(history[i].step) == (i < at and plan.retains[i])
        and discard.has(history[i].step)
          == (i < at and not plan.retains[i] and history[i].is_stored)
    }

    invariant every step in retain + discard {
      any i in 0..at { history[i].step == step and history[i].is_stored }
    }

    invariant is_ascending(retain) and is_ascending(discard)

    if plan.retains[at] {
      retain.push(entry.step)
    } else if entry.is_stored {
      discard.push(entry.step)
    }
  }

  prove every count in 0..=history.size {
    thinning.bytes_before(history, plan.retains, count)
      == history[..count].sum(entry => if retain.has(entry.step) { entry.bytes } else { 0 })
  }

  Choice {
    budget_bytes,
    retained_bytes: thinning.total_bytes(history, plan.retains),
    worst_recompute_seconds: plan.worst_seconds,
    retain,
    discard,
  }
}
