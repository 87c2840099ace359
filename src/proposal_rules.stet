// What it means for a proposal to be right for a run's history, in terms of what a lead is shown.
import ./history { Entry, is_ascending, Step }
import ./state { Proposal }
import ./thinning { fits, recovers_within }

pub spec fn is_right(proposal: Proposal, history: [Entry]) -> Bool {
  opaque
  splits_the_files(proposal, history)
    and spares_what_always_stays(proposal, history)
    and fills_the_budget(proposal, history)
    and is_best(proposal, history)
}

// Each stored file is on exactly one list. The lists have nothing else, and are in order.
spec fn splits_the_files(proposal: Proposal, history: [Entry]) -> Bool {
  Proposal { retain, discard, .. } = proposal
  is_ascending(retain)
    and is_ascending(discard)
    and (every entry in history {
      if entry.is_stored { retain.has(entry.step) != discard.has(entry.step) }
    })
    and every step in retain + discard {
      any entry in history { entry.step == step and entry.is_stored }
    }
}

spec fn spares_what_always_stays(proposal: Proposal, history: [Entry]) -> Bool {
  every at, entry in history {
    if at == 0 or at == history.size - 1 or entry.is_pinned or entry.is_branch_point {
      not proposal.discard.has(entry.step)
    }
  }
}

// `retained_bytes` is the size of the files in `retain`. They fit, and not one more would.
spec fn fills_the_budget(proposal: Proposal, history: [Entry]) -> Bool {
  Proposal { retain, discard, retained_bytes, budget_bytes, .. } = proposal
  retained_bytes == history.sum(entry => if retain.has(entry.step) { entry.bytes } else { 0 })
    and retained_bytes <= budget_bytes
    and every entry in history {
      if discard.has(entry.step) { retained_bytes + entry.bytes > budget_bytes }
    }
}

// No step costs more than the figure that's shown. No choice, even this one, stays under it.
spec fn is_best(proposal: Proposal, history: [Entry]) -> Bool {
  (choice, worst) = (choice_of(history, proposal.retain), proposal.worst_recompute_seconds)
  fits(history, choice, proposal.budget_bytes)
    and recovers_within(history, choice, worst)
    and (worst == 0 or every other: [Bool] {
      if fits(history, other, proposal.budget_bytes) {
        not recovers_within(history, other, worst - 1)
      }
    })
}

// The choice of files that a list of steps stands for, in the terms of thinning_rules.stet.
pub spec fn choice_of(history: [Entry], retain: [Step]) -> [Bool] {
  history.map(entry => retain.has(entry.step))
}
